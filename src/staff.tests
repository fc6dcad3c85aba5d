import server/scenarios { TestClient, anonymous, move_clock, start }
import ./scenes {
  Cafe, field, hand_over_for, hired, logged_in, ordinary, parts, refusal, rows, with_cafe,
  with_server,
}

with scenarios

test "only the owner hires, and a dismissed attendant is shut out" {
  with_server(() => {
    owner = logged_in("owner")
    jun = hired(owner, "jun")
    expect jun.post("/staff", `{"name":"pal","password":"pal password"}`).status() == 403
    expect jun.post("/customers", `{"name":"Ana"}`).status() == 201

    everyone = owner.get("/staff")
    expect everyone.int_at("staff.size") == 2
    for at in 0..2 {
      status = owner.delete("/staff/{everyone.text_at("staff.{at}.id")}").status()
      expect status == if everyone.text_at("staff.{at}.name") == "jun" { 204 } else { 409 }
    }

    expect jun.post("/customers", `{"name":"Ben"}`).status() == 401
    expect anonymous().post("/login", `{"name":"jun","password":"jun password"}`).status() == 403
  })
}

test "a dismissed attendant stays on the list, and their name can't be hired again" {
  with_cafe(cafe => {
    expect cafe.owner.delete("/staff/{cafe.staff_id("jun")}").status() == 204
    again = cafe.owner.post("/staff", `{"name":"Jun","password":"a new password"}`)
    expect refusal(again) == "409 taken"
    expect rows(cafe.owner.get("/staff"), "staff", ["name", "is_dismissed"]).sorted()
      == ["jun true", "owner false"]
  })
}

test "an attendant can choose a password that the owner doesn't know" {
  with_server(() => {
    jun = hired(logged_in("owner"), "jun")
    change = `{"old_password":"jun password","new_password":"only jun knows"}`
    expect jun.put("/password", change).status() == 200
    expect anonymous().post("/login", `{"name":"jun","password":"jun password"}`).status() == 401
    expect anonymous().post("/login", `{"name":"jun","password":"only jun knows"}`).status() == 200
  })
}

fn start_as(name: Str) {
  start(["OWNER_NAME={name}", "OWNER_PASSWORD={name} password"])
}

fn is_shut_out(client: TestClient, name: Str) -> Bool {
  client.get("/offers").status() == 401
    and anonymous().post("/login", "name={name}&password={name}+password", :form).status() == 403
}

test "a new owner can dismiss the old one, whose computers, sales and cash stay" {
  with_cafe(stolen => {
    pc = stolen.pc("pc-1")
    (ana, hour) = (stolen.customer("Ana"), stolen.offer(ordinary(60)))
    _ = stolen.owner.post("/customers/{ana}/purchases", field("offer", hour))

    start_as("second")
    cafe = Cafe { ..stolen, owner: logged_in("second") }
    for asker in [stolen.owner, cafe.owner] {
      expect refusal(asker.delete("/staff/{cafe.staff_id("second")}")) == "409 is_owner"
    }

    first = cafe.staff_id("owner")
    expect cafe.owner.delete("/staff/{first}").status() == 204
    expect is_shut_out(stolen.owner, "owner")
    start_as("owner")
    expect is_shut_out(stolen.owner, "owner")

    expect pc.send().status() == 200
    expect rows(cafe.sales_on(1), "lines", ["what", "attendant.name"]) == ["sale owner"]
    expect parts(hand_over_for(cafe.owner, first, "20"), ["expected", "difference"]) == "20.00 0.00"

    // The new owner can replace a key that the old one made.
    expect cafe.new_pc("pc-1").send().status() == 200 and pc.send().status() == 401
  })
}

type Nth = Int where 0 <= it <= 3
type Years = Int where -10 <= it <= 10

// The clock jumps by that many years before each later owner's account is made.
test "an owner can dismiss just the earlier owners, whatever their names and the clock say" (
  jumps: [Years; 3],
  tries: [(Nth, Nth); 5],
) {
  with_cafe(cafe => {
    names = ["owner", "zed", "abe", "pia"]
    for at, years in jumps {
      move_clock(24h * 365 * years)
      start_as(names[at + 1])
    }

    owners = names.map(name => logged_in(name))
    ids = names.map(name => Cafe { ..cafe, owner: owners[0] }.staff_id(name))
    var dismissed = Set<Int>()
    for (by, whom) in tries {
      reply = owners[by].delete("/staff/{ids[whom]}")
      if dismissed.has(by) {
        expect reply.status() == 401
      } else if whom < by {
        expect reply.status() == 204
        dismissed.add(whom)
      } else {
        expect refusal(reply) == "409 is_owner"
      }
    }

    for at, name in names { expect is_shut_out(owners[at], name) == dismissed.has(at) }
  })
}
