// Runs down the prepaid computer time of an internet cafe's customers. NOTES.md lists the rules
// that must always hold.
import cores
import settings
import system
import server/auth
import server/config
import server/http
import server/members
import server/saved_state
import ./check_ins
import ./computers
import ./customers
import ./extensions
import ./extensions_report
import ./groups
import ./offers
import ./sales
import ./sales_report
import ./seating
import ./shifts
import ./staff
import ./statements
import ./state { database }
import ./voids

// Only a check-in charges (src/state.stet), and only the computers' own route makes one.
claim never uses check_ins.check_in except [check_ins.receive]

fn add_routes(edit router: http.Router<Text>) {
  staff.add_routes(edit router)
  offers.add_routes(edit router)
  computers.add_routes(edit router)
  customers.add_routes(edit router)
  statements.add_routes(edit router)
  sales.add_routes(edit router)
  voids.add_routes(edit router)
  shifts.add_routes(edit router)
  sales_report.add_routes(edit router)
  groups.add_routes(edit router)
  extensions.add_routes(edit router)
  extensions_report.add_routes(edit router)
  seating.add_routes(edit router)
  check_ins.add_routes(edit router)
  router.health("/healthz", () => true)
}

fn sign_in(request: http.SignInRequest) -> auth.SignIn<Text> {
  members.identify_caller(request, database.members())
}

fn main() {
  system.private_file_modes()
  host = settings.host("HOST") else "127.0.0.1"
  port = settings.port("PORT") else 8080
  http_config = http.Config { max_body: 65_536, staff_role: staff.owner_role }

  // Check the settings first, since opening the data may upgrade it, and that can't be undone.
  http_config.validate(host)
  with saved_state.Store = database.open() {
    staff.add_owner_from_env()
    cores.each(config.core_count(port), _ => {
      http.serve(
        host,
        port,
        http_config,
        sign_in,
        http.coded_errors,
        add_routes,
        store: database.upkeep(),
      )
    })
  }
}
