// The routes that register customers and look them up.
import json { Json }
import unicode
import server/http { Created, Reply, Request, Response }
import server/verbs { Verbs }
import ./meter
import ./staff { Attendant }
import ./state { Customer, Name }
import ./views { CustomerSummary, CustomerView, PageSize }

pub fn add_routes(edit router: http.Router<Text>) {
  router.write("POST /customers", register)
  router.read("GET /customers", search)
  router.read("GET /customers/:id", show)
}

data NewCustomer is Json { name: Name }

fn register(caller: Attendant, request: Request, new: NewCustomer) -> Response {
  meter.write(request, caller, (state, tx) => {
    id = tx.new_id()
    state.customers.insert(id, Customer { name: new.name })
    Created(CustomerSummary { id, name: new.name }).respond()
  })
}

// `name` is the start of the names to find.
data Search is http.Query { name: Text = "", cursor: Text = "", limit: PageSize = 50 }
data Found is Json { customers: List<CustomerSummary>, next: Text? }

fn search(_: Attendant, request: Request, wanted: Search) -> Found {
  meter.read(request, state => {
    rows = state.customers.all_by(it => it.name).with_prefix(unicode.name_key(wanted.name))
    page = rows.page(wanted.cursor, wanted.limit, (id, customer) => CustomerSummary {
      id,
      name: customer.name,
    })

    Found { customers: page.items, next: page.next }
  })
}

fn show(_: Attendant, request: Request, id: Str) -> CustomerView {
  meter.read(request, state => views.customer(state, id))
}
