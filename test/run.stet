// Tries the built server, for what a simulation can't show: real sockets and files, and the largest
// log, in which the host changes state at every sample and passes its budget on every day.
import exec
import json { Json }
import settings
import tasks
import time { Timestamp }
import unix
import web

data Login is Json { name: Text, password: Text, code: Text }
data Joined is Json { token: Text }
data Made is Json { id: Text }
data NewKey is Json { key: Text }
data Alert is Json { mail: Text }
data Period is Json { throttled_seconds: Int, alert: Alert }
data Periods is Json { items: List<Period> }

const max_log_bytes = 16 << 20

// Starts the server, and waits until it says that it's ready.
fn start() -> exec.Child {
  program = settings.program("PROGRAM") else panic("PROGRAM isn't set")
  variables = [
    exec.EnvVar { name: "SMTP", value: "log" },
    exec.EnvVar { name: "MAIL_FROM", value: "throttle@example.com" },
    exec.EnvVar { name: "JOIN_CODE", value: "lab-join-code" },
  ]
  options = exec.Start {
    settings: variables,
    output: :pipe,
    error: :inherit,
    overrides: exec.any_environment(),
  }

  :started(server) = exec.start(program, options) else panic("the server didn't start")
  if Exec.stream(server, :output)?.next() is none { panic("the server didn't start") }
  server
}

// The samples are 45 seconds apart, so they fill most of 2025, and half of each day is throttled.
fn largest_log() -> Text {
  first = time.parse("2025-01-01T00:00:00Z") else panic("that's a time")
  var log = "time,celsius\n"
  for i in 0..364 * 1_920 + 1 {
    log.add("{Timestamp.of(first + 45s * i)},{if i % 2 == 0 { 95 } else { 50 }}\n")
  }

  log + "\n".repeat(max_log_bytes - log.size)
}

fn add_host(manager: web.Client) -> Text {
  states = `{"name":"rack","states":[{"name":"hot","enter_celsius":90,"exit_celsius":80}]}`
  host = json.object()
    .put("name", "rig-7")
    .put("model_id", manager.post_json<Made>("/models", states).id)
    .put("owner_email", "owner@example.com")
    .put("period", "day")
    .put("budget_seconds", 600)
  manager.post_json<Made>("/hosts", host.finish()).id
}

fn expect_upload(host: web.Client, log: Str, status: u16) {
  sent = host.send("/logs", web.Request { method: "POST", body: :bytes("text/csv", log) })
  if sent.status() != some(status) {
    panic("an upload got {sent.status() else 0}, and not {status}")
  }
}

fn latest_periods(manager: web.Client, host_id: Str) -> List<Period> {
  manager.get_json<Periods>("/hosts/{host_id}/periods?limit=200").items
}

fn main() {
  url = settings.url("URL") else panic("URL isn't set")
  var manager = web.Client { site: web.site(url) }, server = start()
  login = Login { name: "ann", password: "a long password", code: "lab-join-code" }
  manager.auth =
    web.bearer_from_secret(manager.post_json<Joined>("/join", json.encode(login)).token, url)
  host_id = add_host(manager)
  key = manager.post_json<NewKey>("/hosts/{host_id}/key", `{}`).key
  host = web.Client { site: web.site(url), auth: web.bearer_from_secret(key, url) }

  log = largest_log()
  expect_upload(host, log + "\n", 413)
  expect_upload(host, log, 201)
  deadline = Clock.monotonic() + 30s
  while latest_periods(manager, host_id).any(period => period.alert.mail != "sent") {
    if Clock.monotonic() > deadline { panic("the mails weren't sent") }
    _ = tasks.sleep(100ms)
  }

  // It's all really on the disk, and isn't counted again.
  _ = exec.stop(server, :kill, 0s)
  server = start()
  expect_upload(host, log, 200)
  expect_upload(host, log.trim_end(), 201)
  expected = Period { throttled_seconds: 43_200, alert: Alert { mail: "sent" } }
  if latest_periods(manager, host_id) != List.filled(200, expected) { panic("a total is wrong") }

  // On Windows, :term is a kill.
  stopped = exec.stop(server, :term, 10s)
  if stopped is not :exited(0) and Process.system() is not :windows {
    panic("the server didn't stop cleanly")
  }
}
