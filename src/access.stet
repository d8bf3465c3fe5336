// Who may reach a host. Its other rows are kept under its id, so every route starts here.
import error
import server/api_keys
import server/http
import server/members
import ./state { Host, State }

// Another manager's host gets 404, as if it didn't exist.
pub fn managed_host(state: State, manager: Str, id: Str) -> Host {
  claim succeeds == (state.hosts.row(id) is some(host) and host.manager == manager)

  host = error.found(state.hosts.get(id))
  if host.manager != manager { fail error.not_found() }
  host
}

// Nothing calls this. It proves that the answer for any id, even a refusal, is the same whether or
// not another manager's host exists.
pub fn hides_others(
  edit state: State,
  manager: Str,
  asked_id: Str,
  other_id: Str,
) -> ProofOnly<Bool> fails nothing {
  claim result

  if state.hosts.get(other_id)?.manager == manager { return proof_only(true) }
  with_other = answer(state, manager, asked_id)
  state.hosts.remove(other_id)
  without_other = answer(state, manager, asked_id)
  proof_only(identical(with_other, without_other))
}

type Answer = found(Host) | refused(error.Error)

fn answer(state: State, manager: Str, id: Str) -> Answer {
  :found(managed_host(state, manager, id) catch e { return :refused(e) })
}

// A host's row and key outlast its manager's account until src/removal.stet gets to them. So
// whatever a host does without its manager has to ask this.
pub fn is_in_service(state: State, all: members.Members, host_id: Str) -> Bool {
  state.hosts.read(host_id, host => all.get(host.manager) is not none) else false
}

// Returns the id of the host whose key the caller sent. Nothing else in a request can name it.
pub fn uploading_host(state: State, all: members.Members, caller: http.SignedIn<Text>) -> Text {
  if api_keys.team_of(all, caller) is some(id) and is_in_service(state, all, id) { return id }
  fail error.new(401, code: "key_revoked")
}
