// Starts the server on data that older builds saved.
import server/http { Request, SignedIn }
import server/members
import server/rules
import server/saved_state { Tx }
import server/scenarios { kill, move_clock, start }
import server/store
import server/verbs { Verbs }
import ./main
import ./packages { Package }
import ./scenes { Cafe, hand_over, logged_in, open_in, refusal, rows, totals_in, void }
import ./state { Customer, Pesos }

with scenarios

// The stored types as they were then, with just the tables that a top-up writes.
data OldSale { offer: Text, price: Pesos, attendant: Text }
type OldEvent = bought(OldSale) | extended(state.Extension) | ran(state.Run)
data OldEntry { at: Moment, package: Text, seconds: Size, event: OldEvent }

type OldState {
  customers: store.Table<Text, Customer> = store.Table(),
  packages: store.Table<Text, Package> = store.Table(),
  entries: store.Table<(Text, Int), OldEntry> = store.Table(),
  minute: Int = 0,
}

OldState is store.Tables

OldState is saved_state.Stored {
  keeps_members = true

  fn rules(_before: OldState, _after: OldState, edit _tx: Tx) {}
}

const old_database = saved_state.Database<OldState>.new()

fn sell_an_hour(caller: SignedIn<Text>, request: Request, id: Str) -> http.Response {
  old_database.write(request, caller, (saved, tx) => {
    var hours = Package(:ordinary)
    hours.add(3600)
    saved.packages.put("hours", hours)
    saved.customers.put(id, Customer { name: "Ana", wallet: ["hours"] })
    event = OldEvent.bought(OldSale { offer: "Promo", price: 20, attendant: tx.user_id })
    saved.entries.put((id, 0), OldEntry { at: tx.now, package: "hours", seconds: 3600, event })
    http.empty(204)
  })
}

fn add_old_routes(edit router: http.Router<Text>) {
  router.write("POST /hours/:id", sell_an_hour)
  router.write(
    "POST /login",
    (_: http.Anyone<http.NoLimit>, request: Request) => members.log_in_by_name(
      request, old_database,
    ),
  )
}

fn old_main() {
  with saved_state.Store = old_database.open() {
    members.add_admin_from_env("OWNER_NAME", "OWNER_PASSWORD", old_database)
    password = members.hash_password("jun password", old_database)
    old_database.change(rules.no_caller(), (_, tx) => if tx.members.by_name("jun") is none {
      _ = members.add_account(edit tx, "jun", password, old_database)
    })

    http.serve(
      "127.0.0.1",
      8090,
      http.Config {},
      request => members.identify_caller(request, old_database.members()),
      http.coded_errors,
      add_old_routes,
      store: old_database.upkeep(),
    )
  }
}

fn either_build() -> u8 {
  if Env.get("BUILD") != "old" { return main.main() }
  old_main() catch e { panic("{e}") }
  0
}

test "a sale from before the till has an id, is in the report, and counts as handed over" {
  scenarios.run(either_build, settings: ["BUILD=old"], () => {
    jun = logged_in("jun")
    expect jun.post("/hours/ana", "").status() == 204

    kill()
    move_clock(5m)
    start(["BUILD=new", "OWNER_NAME=owner", "OWNER_PASSWORD=owner password"])
    owner = logged_in("owner")
    cafe = Cafe { owner, jun }
    sale = cafe.jun.get("/customers/ana/statement").text_at("lines.0.sale")
    for _ in 0..2 {
      report = cafe.sales_on(1)
      expect rows(report, "lines", ["sale"]) == [sale] and open_in(report).is_empty()
      expect totals_in(report) == ["jun 20.00 0.00 0.00 0.00"]
      kill()
      start(["BUILD=new"])
    }

    expect void(cafe.jun, sale).status() == 403
    expect hand_over(cafe.jun, "0").json_at("expected") == "0.00"
    expect void(owner, sale).status() == 201 and cafe.show("ana").int_at("packages.size") == 0
    expect hand_over(owner, "0").json_at("expected") == "-20.00"
  })
}

test "owners from before they were numbered go by their accounts' times, and before any later one" {
  scenarios.run(either_build, settings: ["BUILD=old"], () => {
    names = ["zed", "abe", "pia"]
    for name in names[..2] {
      start(["OWNER_NAME={name}", "OWNER_PASSWORD={name} password"])
    }

    move_clock(-1h)
    start(["BUILD=new", "OWNER_NAME=pia", "OWNER_PASSWORD=pia password"])

    owners = names.map(name => logged_in(name))
    cafe = Cafe { owner: owners[2], jun: logged_in("jun") }
    for at in 0..2 {
      expect refusal(owners[at].delete("/staff/{cafe.staff_id(names[at + 1])}")) == "409 is_owner"
      expect owners[at + 1].delete("/staff/{cafe.staff_id(names[at])}").status() == 204
    }
  })
}
