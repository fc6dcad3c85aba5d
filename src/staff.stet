// The accounts of the people who work at the cafe. Customers have no accounts.
import error
import json { Json }
import server/account
import server/http { Anyone, Created, NoLimit, Reply, Request, Response, SignedIn, Staff }
import server/members
import server/verbs { Verbs }
import ./state { database }

pub const owner_role = 1

// The caller of a route that's for the owner alone. The owner can also do all that attendants can.
pub type Owner = Staff<Text>
pub type Attendant = SignedIn<Text>

pub fn add_routes(edit router: http.Router<Text>) {
  router.write("POST /logout", log_out)
  router.read("GET /staff", list)
  router.write("DELETE /staff/:id", dismiss)

  // These hash a password, so they get a longer time limit.
  router.with(members.slow, group => {
    group.write("POST /login", log_in)
    group.write("PUT /password", change_password)
    group.write("POST /staff", hire)
  })
}

// server/members limits the rate of logins itself.
fn log_in(_: Anyone<NoLimit>, request: Request) -> Response {
  members.log_in_by_name(request, database)
}

fn log_out(caller: Attendant, request: Request) -> Response {
  members.log_out(request, caller, database)
}

data PasswordChange is Json { old_password: account.Password, new_password: account.Password }

fn change_password(caller: Attendant, request: Request, change: PasswordChange) -> Response {
  members.new_password(
    request,
    caller,
    change.old_password,
    change.new_password,
    database,
    (_, member) => { http.json_of(200, summarize(member)) },
  )
}

data StaffMember is Json { id: Text, name: Text, is_owner: Bool, is_dismissed: Bool }
data StaffList is Json { staff: List<StaffMember> }

fn summarize(member: members.Member) -> StaffMember {
  StaffMember {
    id: member.id,
    name: member.name,
    is_owner: member.role >= owner_role,
    is_dismissed: member.disabled,
  }
}

fn list(_: Owner) -> StaffList {
  StaffList { staff: database.members().list().items.map(member => summarize(member)) }
}

data NewAttendant is Json { name: Text, password: Text }

fn hire(owner: Owner, request: Request, new: NewAttendant) -> Response {
  password = members.hash_password(new.password, database)
  database.write(request, owner, (_, tx) => {
    member = members.add_account(edit tx, new.name, password, database)
    Created(summarize(member.to_member())).respond()
  })
}

// The account is only disabled, so that the owner's reports can still name it.
fn dismiss(owner: Owner, request: Request, id: Str) -> Response {
  database.write(request, owner, (_, tx) => {
    if error.found(tx.members.get(id)).role >= owner_role {
      fail error.conflict("An owner can't be dismissed.", code: "is_owner")
    }

    members.disable(edit tx, id, members.as_staff(owner), database)
    http.empty(204)
  })
}
