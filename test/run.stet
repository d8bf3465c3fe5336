// Tries the built server, for what a simulation can't show: real sockets and files.
import exec
import json { Json }
import settings
import unix
import web

data Login is Json { name: Text, password: Text, code: Text }
data Joined is Json { token: Text }
data Made is Json { id: Text }

// Starts the server, and waits until it says that it's ready.
fn start() -> exec.Child {
  program = settings.program("PROGRAM") else panic("PROGRAM isn't set")
  env = [
    exec.EnvVar { name: "SMTP", value: "log" },
    exec.EnvVar { name: "JOIN_CODE", value: "lab-join-code" },
    exec.EnvVar { name: "MAIL_FROM", value: "throttle@example.com" },
  ]
  options = exec.Start {
    settings: env,
    output: :pipe,
    error: :inherit,
    overrides: exec.any_environment(),
  }

  :started(server) = exec.start(program, options) else panic("the server didn't start")
  if Exec.stream(server, :output)?.next() is none { panic("the server didn't start") }
  server
}

fn main() {
  url = settings.url("URL") else panic("URL isn't set")
  var api = web.Client { site: web.site(url) }, server = start()
  login = Login { name: "ann", password: "a long password", code: "lab-join-code" }
  token = api.post_json<Joined>("/join", json.encode(login)).token
  api.auth = web.bearer_from_secret(copy token, url)
  model = api.post_json<Made>(
    "/models",
    `{"name":"rack","states":[{"name":"hot","enter_celsius":90,"exit_celsius":80}]}`,
  )

  // The model is really on the disk.
  _ = exec.stop(server, :kill, 0s)
  server = start()
  if api.get_json<Made>("/models/{model.id}") != model { panic("the model is lost") }

  // On Windows, :term is a kill.
  stopped = exec.stop(server, :term, 10s)
  if stopped is not :exited(0) and Process.system() is not :windows {
    panic("the server didn't stop cleanly")
  }
}
