// Who may reach a host. Its other rows are kept under its id, so every route starts here.
import error
import server/api_keys
import server/http
import server/members
import ./state { Host, State }

// Another manager's host gets 404, as if it didn't exist.
pub fn managed_host(state: State, manager: Str, id: Str) -> Host {
  claim succeeds == (state.hosts.row(id) is some(host) and host.manager == manager)

  host = error.found(state.hosts.get(id))
  if host.manager != manager { fail error.not_found() }
  host
}

// Returns the id of the host whose key the caller sent. Nothing else in a request can name it.
pub fn uploading_host(all: members.Members, caller: http.SignedIn<Text>) -> Text {
  api_keys.team_of(all, caller) else fail error.new(401, code: "key_revoked")
}
