// Each host's key for uploading logs. To server/api_keys, a host is a team with one key.
import json
import server/account
import server/api_keys
import server/http { Request, Response, SignedIn }
import server/members
import server/verbs { Verbs }
import ./access
import ./accounts { password_grace }
import ./state { database }

pub fn add_routes(edit router: http.Router<Text>) {
  router.with(members.slow, group => group.write("POST /hosts/:id/key", replace_key))
  router.write("DELETE /hosts/:id/key", revoke_key)
}

fn replace_key(caller: SignedIn<Text>, request: Request, id: Str) -> Response {
  // Check this first too, so that a stranger's answer doesn't depend on the host's keys.
  _ = access.managed_host(database.state(), caller.id, id)
  password = account.password_if_sent(request)
  api_keys.create(
    request,
    caller,
    password,
    "uploads",
    database,
    password_grace,
    rights: :team(id),
    prefix: "host_",
    respond: (state, tx, key) => {
      _ = access.managed_host(state, tx.user_id, id)
      for other in api_keys.list(tx.members, :team(id)) {
        if other.id != key.id { api_keys.revoke(edit tx, :team(id), other.id) }
      }

      http.json(201, json.object().put("host_id", id).finish())
    },
  )
}

fn revoke_key(caller: SignedIn<Text>, request: Request, id: Str) -> Response {
  database.write(request, caller, (state, tx) => {
    _ = access.managed_host(state, tx.user_id, id)
    api_keys.revoke_team_keys(edit tx, id)
    http.empty(204)
  })
}
