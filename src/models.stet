// The routes for host models, each of which has a throttle table.
import error
import json { Json }
import server/http { Created, Reply, Request, Response, SignedIn }
import server/verbs { Verbs }
import ./paging { Listing, Wanted }
import ./state { Model, database }
import ./throttle { Name, OrderedStates, Table }

pub fn add_routes(edit router: http.Router<Text>) {
  router.write("POST /models", create)
  router.read("GET /models", list)
  router.read("GET /models/:id", show)
  router.write("DELETE /models/:id", delete)
}

data NewModel is Json { name: Name, states: OrderedStates }
data ModelView is Json { id: Text, name: Text, states: Table }

fn view(id: Str, model: Model) -> ModelView {
  ModelView { id, name: model.name, states: model.states }
}

// If the body were read as a Table, its refusal wouldn't say which state is at fault.
fn checked_table(states: OrderedStates) -> Table {
  if states.find_where(state => state.exit_celsius >= state.enter_celsius) is some(index) {
    refusal = error.bad_request("exit_celsius must be below enter_celsius")
    fail error.with_field(refusal, "states[{index}]")
  }

  states
}

fn create(caller: SignedIn<Text>, request: Request, new: NewModel) -> Response {
  states = checked_table(new.states)
  database.write(request, caller, (state, tx) => {
    id = tx.new_id()
    model = Model { name: new.name, states }
    state.models.insert((tx.user_id, id), model)
    Created(view(id, model)).respond()
  })
}

fn list(caller: SignedIn<Text>, request: Request, wanted: Wanted) -> Listing<ModelView> {
  database.read(request, state => {
    rows = state.models.all().under(caller.id)
    paging.listing(rows.page(wanted.from, wanted.limit, ((_, id), model) => view(id, model)))
  })
}

fn show(caller: SignedIn<Text>, request: Request, id: Str) -> ModelView {
  database.read(request, state => view(id, error.found(state.models.get((caller.id, id)))))
}

fn delete(caller: SignedIn<Text>, request: Request, id: Str) -> Response {
  database.write(request, caller, (state, tx) => {
    if not state.models.has((tx.user_id, id)) { fail error.not_found() }
    if state.hosts.count_by(it => it.model, (tx.user_id, id)) > 0 {
      fail error.conflict("a host still has this model", code: "in_use")
    }

    state.models.remove((tx.user_id, id))
    http.empty(204)
  })
}
