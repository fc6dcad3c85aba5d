// The routes that register customers and look them up.
import json { Json }
import server/http { Created, Reply, Request, Response, SignedIn }
import server/verbs { Verbs }
import ./state { Customer, Name, database }

pub fn add_routes(edit router: http.Router<Text>) { router.write("POST /customers", register) }

data NewCustomer is Json { name: Name }
data CustomerSummary is Json { id: Text, name: Text }

fn register(caller: SignedIn<Text>, request: Request, new: NewCustomer) -> Response {
  database.write(request, caller, (state, tx) => {
    id = tx.new_id()
    state.customers.insert(id, Customer { name: new.name })
    Created(CustomerSummary { id, name: new.name }).respond()
  })
}
