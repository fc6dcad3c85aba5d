// Helpers for the tests that run the real server on a simulated network, disk and clock. A scene
// begins on 2027-03-01, just after 17:00 in the Philippines.
import json
import server/scenarios { Reply, TestClient, anonymous, as_user, move_clock }
import ./main

pub fn with_server(scene: fn()) {
  scenarios.run(main.main, settings: ["OWNER_NAME=owner", "OWNER_PASSWORD=owner password"], scene)
}

pub fn logged_in(name: Str) -> TestClient {
  as_user(name)
    .with_login(anonymous().post("/login", "name={name}&password={name}+password", :form))
}

pub fn hired(owner: TestClient, name: Str) -> TestClient {
  body = json.object().put("name", name).put("password", "{name} password").finish()
  expect owner.post("/staff", body).status() == 201
  logged_in(name)
}

// A cafe with an owner, and Jun at the counter.
pub data Cafe { owner: TestClient, jun: TestClient }

pub fn with_cafe(scene: fn(Cafe)) {
  with_server(() => {
    owner = logged_in("owner")
    scene(Cafe { owner, jun: hired(owner, "jun") })
  })
}

pub fn field(name: Str, value: Str) -> Text { json.object().put(name, value).finish() }

pub fn ordinary(minutes: Int) -> Text {
  json.object().put("type", "ordinary").put("minutes", minutes).finish()
}

pub fn group(minutes: Int, tier: Str = "standard") -> Text {
  json.object().put("type", "group").put("tier", tier).put("minutes", minutes).finish()
}

pub fn special(opens: Str, closes: Str, tier: Str = "standard") -> Text {
  json.object()
    .put("type", "special")
    .put("tier", tier)
    .put("opens", opens)
    .put("closes", closes)
    .finish()
}

// Returns the new customer's id.
pub fn Cafe.customer(self, name: Str) -> Text {
  @jun.post("/customers", field("name", name)).text_at("id")
}

// Returns the new offer's id.
pub fn Cafe.offer(self, terms: Str, price: Str = "20") -> Text {
  @owner.post("/offers", `{"name":"Promo","price":` + price + `,"gives":` + terms + "}")
    .text_at("id")
}

pub fn Cafe.try_sell(self, customer: Str, terms: Str, price: Str = "20") -> Reply {
  @jun.post("/customers/{customer}/purchases", field("offer", @offer(terms, price)))
}

// The ids of a sale, and of the package that has its time.
pub data Sold { sale: Text, package: Text }

pub fn Cafe.sell(self, customer: Str, terms: Str, price: Str = "20") -> Sold {
  reply = @try_sell(customer, terms, price)
  Sold { sale: reply.text_at("sale"), package: reply.text_at("id") }
}

pub fn void(caller: TestClient, sale: Str) -> Reply {
  caller.post("/sales/{sale}/void", field("reason", "Mistake"))
}

pub fn refill_with(seller: TestClient, customer: Str, package: Str, offer: Str) -> Reply {
  body = json.object().put("offer", offer).put("group", package).finish()
  seller.post("/customers/{customer}/purchases", body)
}

pub fn Cafe.refill(self, customer: Str, package: Str, terms: Str) -> Reply {
  refill_with(@jun, customer, package, @offer(terms))
}

pub fn refusal(reply: Reply) -> Text { "{reply.status()} {reply.text_at("error")}" }

// The names of a group's friends, in order.
pub fn Cafe.friends(self, package: Str) -> List<Text> {
  rows(@jun.get("/groups/{package}"), "friends", ["name"]).sorted()
}

// The seconds that a group has bought, has used, has unconfirmed and has left.
pub fn Cafe.group_seconds(self, package: Str) -> Text { seconds_in(@jun.get("/groups/{package}")) }

// The same, for the package that a reply is, or has `under` a path. It has to show just those four.
pub fn seconds_in(reply: Reply, under: Str = "") -> Text {
  names = ["bought", "used", "unconfirmed", "left"]
  shown = Map.of(names, name => (Text(name), reply.int_at("{under}seconds.{name}")))
  expect reply.json_at("{under}seconds") == json.encode(shown)
  parts(reply, names, "{under}seconds.")
}

pub fn Cafe.show(self, customer: Str) -> Reply { @jun.get("/customers/{customer}") }

pub fn Cafe.join(self, package: Str, customer: Str) -> Reply {
  @jun.put("/groups/{package}/friends/{customer}", "")
}

pub fn Cafe.leave(self, package: Str, customer: Str) -> Reply {
  @jun.delete("/groups/{package}/friends/{customer}")
}

pub fn Cafe.set_up(self, name: Str, tier: Str = "standard") {
  expect @owner.put("/computers/{name}", field("tier", tier)).status() == 200
}

pub fn Cafe.seat(self, customer: Str, computer: Str) -> Reply {
  @jun.put("/customers/{customer}/seat", field("computer", computer))
}

pub fn Cafe.unseat(self, customer: Str) -> Reply { @jun.delete("/customers/{customer}/seat") }

pub fn Cafe.pause(self, customer: Str) -> Reply { @jun.post("/customers/{customer}/pause", "") }

pub fn Cafe.resume(self, customer: Str) -> Reply { @jun.post("/customers/{customer}/resume", "") }

// The program on one of the cafe's computers.
pub data Pc {
  client: TestClient,
  boots: Int = 1,
  unlocked_until: Text = "null",
  tells_time: Bool = true,
}

// Sets up a computer, and leaves it off.
pub fn Cafe.new_pc(self, name: Str, tier: Str = "standard") -> Pc {
  @set_up(name, tier)
  key = @owner.post("/computers/{name}/key", "").text_at("key")
  Pc { client: as_user(name).with_header("authorization", "Bearer {key}") }
}

// Sets up a computer, and switches it on.
pub fn Cafe.pc(self, name: Str, tier: Str = "standard") -> Pc {
  var pc = @new_pc(name, tier)
  _ = pc.check_in()
  pc
}

// The body of a check-in that leaves the computer now.
pub fn Pc.message(self) -> Text {
  until = json.try_decode<json.RawJson>(@unlocked_until) else panic("it came from a reply")
  fields = json.object().put("boot_id", "boot-{@boots}").put("unlocked_until", until)
  if @tells_time { fields.put("sent_at", Clock.now()).finish() } else { fields.finish() }
}

pub fn Pc.deliver(self, message: Str) -> Reply { @client.post("/check-in", message) }

// Checks in, but doesn't act on the reply.
pub fn Pc.send(self) -> Reply { @deliver(@message()) }

pub fn Pc.check_in(edit self) -> Reply {
  reply = @send()
  @unlocked_until = reply.json_at("unlocked_until")
  reply
}

pub fn Pc.reboot(edit self) {
  @boots += 1
  @unlocked_until = "null"
}

pub fn Pc.is_told_to_lock(self) -> Bool { @unlocked_until == "null" }

// Lets that many minutes pass, with a check-in from each computer after each.
pub fn play(edit pcs: [Pc], minutes: Int) {
  for _ in 0..minutes {
    move_clock(1m)
    for edit pc in pcs { _ = pc.check_in() }
  }
}

const opening = Moment.from_seconds(1_803_891_600)

// The time that many minutes after 17:00, as replies write it.
pub fn time_at(minutes: Int) -> Text { "{opening + 1m * minutes}" }

// The seconds that one of a customer's packages has used, has unconfirmed and has left.
pub fn Cafe.balance(self, customer: Str, at: Int = 0) -> List<Int> {
  shown = @show(customer)
  ["used", "unconfirmed", "left"].map(part => shown.int_at("packages.{at}.seconds.{part}"))
}

// A new customer who has bought this, and is sent to that computer.
pub fn Cafe.seated(self, name: Str, computer: Str, terms: Str) -> Text {
  id = @customer(name)
  _ = @sell(id, terms)
  expect @seat(id, computer).status() == 200
  id
}

pub fn give_minutes(attendant: TestClient, customer: Str, minutes: Int) -> Reply {
  body = json.object().put("minutes", minutes).put("reason", "The mouse broke").finish()
  attendant.post("/customers/{customer}/extensions", body)
}

// Moves the clock on to just past that many minutes and seconds after 17:00.
pub fn skip_to(minutes: Int, seconds: Int = 0) {
  move_clock(opening + 1m * minutes + 1s * seconds + 10ms - Clock.now())
}

// The same, with a check-in from each computer at :05, :25 and :45 of every minute on the way.
pub fn play_to(edit pcs: [Pc], minutes: Int, seconds: Int = 0) {
  for second in (Clock.now() - opening).seconds() + 1..=minutes * 60 + seconds {
    if second % 20 != 5 { continue }
    skip_to(0, second)
    for edit pc in pcs { _ = pc.check_in() }
  }

  if seconds % 20 != 5 { skip_to(minutes, seconds) }
}

pub fn Pc.is_unlocked(self) -> Bool {
  json.try_decode<Moment>(@unlocked_until) is some(end) and Clock.now() < end
}

// The minutes after 17:00 that a customer's statement charges, in order.
pub fn Cafe.charged_minutes(self, customer: Str) -> List<Int> {
  statement = @jun.get("/customers/{customer}/statement")
  var minutes = List<Int>()
  for at in 0..statement.int_at("lines.size") {
    if statement.text_at("lines.{at}.what") != "charged" { continue }
    for minute in minute_at(statement, "lines.{at}.at")..minute_at(statement, "lines.{at}.until") {
      minutes.push(minute)
    }
  }

  minutes.sorted()
}

fn minute_at(reply: Reply, path: Str) -> Int {
  (json.decode<Moment>(reply.json_at(path)) - opening).seconds() / 60
}

// These fields of a reply, or of the object that's `under` a path in it, with spaces between them.
pub fn parts(reply: Reply, names: [Str], under: Str = "") -> Text {
  names.map(name => reply.json_at("{under}{name}").replace(`"`, "")).join(" ")
}

pub fn Cafe.staff_id(self, name: Str) -> Text {
  listed = @owner.get("/staff")
  for at in 0..listed.int_at("staff.size") {
    if listed.text_at("staff.{at}.name") == name { return listed.text_at("staff.{at}.id") }
  }

  panic("nobody has that name")
}

// `counted` is JSON.
pub fn hand_over(caller: TestClient, counted: Str) -> Reply {
  caller.post("/handovers", `{"counted":` + counted + "}")
}

pub fn hand_over_for(caller: TestClient, attendant: Str, counted: Str) -> Reply {
  caller.post("/handovers", `{"attendant":"` + attendant + `","counted":` + counted + "}")
}

// These fields of each item in one of a reply's lists.
pub fn rows(reply: Reply, list: Str, names: [Str]) -> List<Text> {
  List.filled_by(reply.int_at("{list}.size"), at => parts(reply, names, "{list}.{at}."))
}

// The sales report for one of the first days of March.
pub fn Cafe.sales_on(self, day: Int, paging: Str = "") -> Reply {
  @owner.get("/reports/sales?from=2027-03-0{day}&through=2027-03-0{day}{paging}")
}

// The same, for the extensions report.
pub fn Cafe.extensions_on(self, day: Int, paging: Str = "") -> Reply {
  @owner.get("/reports/extensions?from=2027-03-0{day}&through=2027-03-0{day}{paging}")
}

pub fn totals_in(report: Reply) -> List<Text> {
  rows(report, "totals", ["attendant.name", "sold", "voided", "counted", "difference"])
}

pub fn open_in(report: Reply) -> List<Text> { rows(report, "open", ["attendant.name", "expected"]) }
