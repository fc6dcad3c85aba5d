// Runs the built server with as many computers and packages as it allows, and with everyone linked
// through groups, which makes for the longest forecast. Then it kills the server.
import exec
import json
import settings
import web

const computers = 250
const own_groups = 18
const refills = 9

fn start() -> exec.Child {
  program = settings.program("PROGRAM") else panic("PROGRAM isn't set")
  options = exec.Start {
    output: :pipe,
    overrides: exec.any_environment(),
    settings: [
      exec.EnvVar { name: "OWNER_NAME", value: "owner" },
      exec.EnvVar { name: "OWNER_PASSWORD", value: "a long password" },
    ],
  }

  :started(server) = exec.start(program, options) else panic("the server didn't start")
  if Exec.stream(server, :output)?.next() is none { panic("the server didn't start") }
  server
}

// Fails unless the reply is a 2xx.
fn call(client: web.Client, method: Literal, path: Url, body: json.Whole) -> json.Doc {
  json.parse(client.request(path, web.Request { method, body: :json(body) }).text())
}

fn id_from(client: web.Client, path: Url, body: json.Whole) -> Text {
  call(client, "POST", path, body).at("id").text()
}

fn group_offer(owner: web.Client, minutes: Int) -> Text {
  gives = json.object().put("type", "group").put("tier", "gaming").put("minutes", minutes)
  id_from(
    owner,
    "/offers",
    json.object().put("name", "Barkada").put("price", 100).object("gives", gives).finish(),
  )
}

fn check_in(pc: web.Client) -> json.Doc {
  call(pc, "POST", "/check-in", `{"boot_id":"1","unlocked_until":null}`)
}

fn main() {
  url = settings.url("URL") else panic("URL isn't set")
  var owner = web.Client { site: web.site(url) }, server = start()
  login = call(owner, "POST", "/login", `{"name":"owner","password":"a long password"}`)
  owner.auth = web.bearer_from_secret(login.at("token").text(), url)

  // The sizes differ, so that the packages run out at different times.
  offers = List.filled_by(499, at => group_offer(owner, 100_000 - at * 97))
  var pcs = List<web.Client>(), customers = List<Text>(), shared = ""
  for at in 0..computers {
    _ = call(owner, "PUT", "/computers/pc-{at}", `{"tier":"gaming"}`)
    key = call(owner, "POST", "/computers/pc-{at}/key", "\{}").at("key").text()
    pcs.push(web.Client { site: web.site(url), auth: web.bearer_from_secret(key, url) })
    _ = check_in(pcs[at])

    customer = id_from(owner, "/customers", json.object().put("name", "ñ".repeat(100)).finish())
    if at > 0 {
      _ = call(owner, "PUT", "/groups/{shared}/friends/{customer}", "\{}")
    }

    for nth in 0..=own_groups {
      offer = offers[(at * 7 + nth * 131) % offers.size]
      shared = id_from(
        owner,
        "/customers/{customer}/purchases",
        json.object().put("offer", offer).finish(),
      )
    }

    customers.push(customer)
  }

  began = Clock.monotonic()
  for at, customer in customers {
    _ = call(
      owner,
      "PUT",
      "/customers/{customer}/seat",
      json.object().put("computer", "pc-{at}").finish(),
    )
  }

  for pc in pcs {
    if check_in(pc).at("status").text() != "playing" { panic("a screen stayed locked") }
  }

  floor = json.parse(owner.get("/computers").text())
  if floor.at("computers").item(computers - 1).at("status").text() != "playing" {
    panic("a computer is missing")
  }

  Console.print("seating everyone and a round of check-ins took {Clock.monotonic() - began}")

  // The last customer's wallet is full, and their last group gets nearly all that a balance may
  // hold.
  refill = json.object().put("offer", offers[0]).put("group", shared).finish()
  for _ in 0..refills {
    if id_from(owner, "/customers/{customers[computers - 1]}/purchases", refill) != shared {
      panic("a refill made a new group")
    }
  }

  for customer in customers {
    _ = call(owner, "POST", "/customers/{customer}/pause", "\{}")
  }

  // The first customer's last group is the one that links them to the second.
  statement = json.parse(owner.get("/customers/{customers[0]}/statement").text())
  bought = statement.at("lines").items().filter_map(line => line.at("sale").as_text())
  reason = json.object().put("reason", "ñ".repeat(500)).finish()
  _ = call(owner, "POST", "/sales/{bought[0]}/void", reason)
  _ = call(owner, "POST", "/handovers", `{"counted":10000000}`)

  _ = exec.stop(server, :kill, 0s)
  server = start()
  report = json.parse(owner.get("/reports/extensions?from=0000-01-01&through=9999-12-31").text())
  if report.at("interruptions").item(0).at("count").int() != computers {
    panic("an interruption is lost")
  }

  sales =
    json.parse(owner.get("/reports/sales?from=0000-01-01&through=9999-12-31&limit=200").text())
  expected = (computers * (own_groups + 1) + refills - 1) * 100
  if sales.at("totals").item(0).at("difference").float() != F64(10_000_000 - expected) {
    panic("the till doesn't add up")
  }

  last = json.parse(owner.get("/customers/{customers[computers - 1]}").text())
  if last.at("packages").items().count() != own_groups + 2 { panic("a package is lost") }
  if exec.stop(server, :term, 10s) is not :exited(0) { panic("the server didn't stop cleanly") }
}
