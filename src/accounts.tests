import server/scenarios { anonymous, day, wait }
import ./scenes { sign_up, with_server }

with scenarios

test "an old session needs the password to delete the account" {
  with_server(() => {
    ann = sign_up("ann")
    wait(day)
    expect ann.delete("/me").status() == 403
    expect ann.call("DELETE", "/me", `{"password":"ann password"}`).status() == 204
  })
}

test "joining takes the operator's code" {
  with_server(() => {
    for (code, status) in [("", 400), ("&code=guess", 403), ("&code=lab-join-code", 200)] {
      expect anonymous().post("/join", "name=ann&password=ann+password{code}", :form).status()
        == status
    }
  })
}
