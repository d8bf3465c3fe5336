// Who may reach a host. Its other rows are kept under its id, so every route starts here.
import error
import ./state { Host, State }

// Another manager's host gets 404, as if it didn't exist.
pub fn managed_host(state: State, manager: Str, id: Str) -> Host {
  claim succeeds == (state.hosts.row(id) is some(host) and host.manager == manager)

  host = error.found(state.hosts.get(id))
  if host.manager != manager { fail error.not_found() }
  host
}
