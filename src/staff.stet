// The accounts of the people who work at the cafe. Customers have no accounts.
import error
import json { Json }
import server/account
import server/http { Anyone, Created, NoLimit, Reply, Request, Response, SignedIn, Staff }
import server/members
import server/verbs { Verbs }
import ./state { State, database }

pub const owner_role = 1

// The caller of a route that's for the owner alone. The owner can also do all that attendants can.
pub type Owner = Staff<Text>
pub type Attendant = SignedIn<Text>

pub fn add_routes(edit router: http.Router<Text>) {
  router.write("POST /logout", log_out)
  router.read("GET /staff", list)
  router.write("DELETE /staff/:id", dismiss)

  // These hash a password, so they get a longer time limit.
  router.with(members.slow, group => {
    group.write("POST /login", log_in)
    group.write("PUT /password", change_password)
    group.write("POST /staff", hire)
  })
}

// server/members limits the rate of logins itself.
fn log_in(_: Anyone<NoLimit>, request: Request) -> Response {
  members.log_in_by_name(request, database)
}

fn log_out(caller: Attendant, request: Request) -> Response {
  members.log_out(request, caller, database)
}

data PasswordChange is Json { old_password: account.Password, new_password: account.Password }

fn change_password(caller: Attendant, request: Request, change: PasswordChange) -> Response {
  members.new_password(
    request,
    caller,
    change.old_password,
    change.new_password,
    database,
    (_, member) => { http.json_of(200, summarize(member)) },
  )
}

data StaffMember is Json { id: Text, name: Text, is_owner: Bool, is_dismissed: Bool }
data StaffList is Json { staff: List<StaffMember> }

fn summarize(member: members.Member) -> StaffMember {
  StaffMember {
    id: member.id,
    name: member.name,
    is_owner: member.role >= owner_role,
    is_dismissed: member.disabled,
  }
}

fn list(_: Owner) -> StaffList {
  StaffList { staff: database.members().list().items.map(member => summarize(member)) }
}

data NewAttendant is Json { name: Text, password: Text }

fn hire(owner: Owner, request: Request, new: NewAttendant) -> Response {
  password = members.hash_password(new.password, database)
  database.write(request, owner, (_, tx) => {
    member = members.add_account(edit tx, new.name, password, database)
    Created(summarize(member.to_member())).respond()
  })
}

// The account is only disabled, so that the owner's reports can still name it.
fn dismiss(owner: Owner, request: Request, id: Str) -> Response {
  database.write(request, owner, (state, tx) => {
    if error.found(tx.members.get(id)).role >= owner_role
        and place_of(state, id) >= place_of(state, tx.user_id) {
      fail error.conflict("An owner can only be dismissed by a later one.", code: "is_owner")
    }

    // Owners all have the same role, so `members.as_staff` wouldn't let one dismiss another.
    members.disable(edit tx, id, members.allowed_by_app(), database)
    http.empty(204)
  })
}

// Owners sort in the order in which their accounts were made. An account's id only follows the
// clock, so that's just for those in older data, who have no number.
fn place_of(state: State, owner: Str) -> (Int, Text) { (state.owners.get(owner) else 0, owner) }

// Makes an account for OWNER_NAME, unless that name has been used.
pub fn add_owner_from_env() {
  members.add_admin_from_env_with(
    "OWNER_NAME",
    "OWNER_PASSWORD",
    database,
    owner_role,
    (draft, owner) => {
      draft.state.owners.insert(owner.id, draft.state.owners.size() + 1)
    },
  )
}
