// The routes by which a manager keeps their hosts.
import error
import json { Json }
import server/http { Created, Reply, Request, Response, SignedIn }
import server/verbs { Verbs }
import ./access
import ./budgets
import ./calendar { PeriodKind }
import ./gaps { MaxGap }
import ./paging { Listing, Wanted }
import ./removal
import ./state { BudgetSeconds, Email, Host, State, database }
import ./throttle { Name }

pub fn add_routes(edit router: http.Router<Text>) {
  router.write("POST /hosts", create)
  router.read("GET /hosts", list)
  router.read("GET /hosts/:id", show)
  router.write("PATCH /hosts/:id", change)
  router.write("DELETE /hosts/:id", delete)
}

data NewHost is Json {
  name: Name,
  model_id: Text,
  owner_email: Email,
  copy_email: Email?,
  period: PeriodKind,
  budget_seconds: BudgetSeconds,
  max_gap_seconds: MaxGap?,
}

data HostView is Json {
  id: Text,
  name: Text,
  model_id: Text,
  owner_email: Text,
  copy_email: Text?,
  period: PeriodKind,
  budget_seconds: Int,
  max_gap_seconds: Int?,
  history_size: Int,
}

fn view(state: State, id: Str, host: Host) -> HostView {
  Host { name, model_id, owner_email, copy_email, period, budget_seconds, max_gap_seconds, .. } =
    host
  history_size = state.history_size(id)
  HostView {
    id,
    name,
    model_id,
    owner_email,
    copy_email,
    period,
    budget_seconds,
    max_gap_seconds,
    history_size,
  }
}

fn create(caller: SignedIn<Text>, request: Request, new: NewHost) -> Response {
  database.write(request, caller, (state, tx) => {
    NewHost { name, model_id, owner_email, copy_email, period, budget_seconds, max_gap_seconds } =
      new
    if not state.models.has((tx.user_id, model_id)) {
      fail error.bad_request("you have no model with that id", code: "unknown_model")
    }

    id = tx.new_id()
    if state.pieces.count_under(id) > 0 or state.periods.count_under(id) > 0 {
      panic("a new id has no history")
    }

    host = Host {
      manager: tx.user_id,
      name,
      model_id,
      owner_email,
      copy_email,
      period,
      budget_seconds,
      max_gap_seconds,
    }

    state.hosts.insert(id, host)
    Created(view(state, id, host)).respond()
  })
}

fn list(caller: SignedIn<Text>, request: Request, wanted: Wanted) -> Listing<HostView> {
  database.read(request, state => {
    rows = state.hosts.all_with_key(it => it.manager, caller.id)
    paging.listing(rows.page(wanted.from, wanted.limit, (id, host) => view(state, id, host)))
  })
}

fn show(caller: SignedIn<Text>, request: Request, id: Str) -> HostView {
  database.read(request, state => view(state, id, access.managed_host(state, caller.id, id)))
}

data Editable is Json {
  name: Name,
  owner_email: Email,
  copy_email: Email?,
  budget_seconds: BudgetSeconds,
}

fn change(
  caller: SignedIn<Text>,
  request: Request,
  id: Str,
  patch: http.Patch<Editable>,
) -> Response {
  database.write(request, caller, (state, tx) => {
    was = access.managed_host(state, tx.user_id, id)
    Editable { name, owner_email, copy_email, budget_seconds } = patch.applied_to(Editable {
      name: was.name,
      owner_email: was.owner_email,
      copy_email: was.copy_email,
      budget_seconds: was.budget_seconds,
    })

    var host = Host { ..was, name, owner_email, copy_email }
    if budget_seconds != was.budget_seconds {
      budgets.change(edit state, tx.now, id, edit host, budget_seconds)
    }

    state.hosts.put(id, host)
    http.json_of(200, view(state, id, host))
  })
}

fn delete(caller: SignedIn<Text>, request: Request, id: Str) -> Response {
  database.write(request, caller, (state, tx) => {
    _ = access.managed_host(state, tx.user_id, id)
    removal.remove_host(edit state, edit tx, id)
    http.empty(204)
  })
}
