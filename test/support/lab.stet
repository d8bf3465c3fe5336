// What the scripts share: the built server, its replies, and its managers and hosts.
import exec
import io
import json { Json }
import settings
import tasks
import time { Timestamp }
import web

// Starts the server, and waits until it says that it's ready.
pub fn start(memory: Setting? = none, take log: exec.Stdio = :inherit) -> exec.Child {
  program = settings.program("PROGRAM") else panic("PROGRAM isn't set")
  var variables: List<exec.EnvVar> = [
    exec.EnvVar { name: "SMTP", value: "log" },
    exec.EnvVar { name: "MAIL_FROM", value: "throttle@example.com" },
    exec.EnvVar { name: "JOIN_CODE", value: "lab-join-code" },
  ]
  if memory is some(value) { variables.push(exec.EnvVar { name: "STET_MEMORY", value }) }

  options = exec.Start {
    settings: variables,
    output: :pipe,
    error: log,
    overrides: exec.any_environment(),
  }

  :started(server) = exec.start(program, options) else panic("the server didn't start")
  if Exec.stream(server, :output)?.next() is none { panic("the server didn't start") }
  server
}

// Returns the address and the subject of each mail, as `SMTP=log` prints them.
pub fn mails_in(server_log: Path) -> List<Text> {
  log = io.read_text(server_log)
  log.lines().filter_map(line => line.cut_text("mail: not sent, to ").1.map(rest => "{rest}"))
}

// The fields of the server's replies that the scripts read.
pub data Page<T> { items: List<T>, next: Text? }
pub Page<T: Json> is Json

data Identified is Json { id: Text }
pub data Host is Json { id: Text, history_size: Int, copy_email: Text?? }
pub data Alert is Json { raised_at: Text, mail: Text }
pub data Stretch is Json { seconds: Int, hottest_state: Text, peak_celsius: Int }

pub data Period is Json {
  throttled_seconds: Int,
  observed_seconds: Int,
  budget_seconds: Int,
  alert: Alert?,
  worst_stretches: List<Stretch> = [],
}

fn client(token: Str? = none) -> web.Client {
  url = settings.url("URL") else panic("URL isn't set")
  web.Client { site: web.site(url), auth: token.map(secret => web.bearer_from_secret(secret, url)) }
}

data Login is Json { name: Text, password: Text, code: Text }
data Joined is Json { token: Text }

pub fn join(name: Str) -> web.Client {
  login = Login { name, password: "a long password", code: "lab-join-code" }
  client(client().post_json<Joined>("/join", json.encode(login)).token)
}

pub fn log_in(name: Str, password: Str) -> web.Client {
  login = json.object().put("name", name).put("password", password)
  client(client().post_json<Joined>("/login", login.finish()).token)
}

// A host, with its manager's client and its own.
pub data Rig { id: Text, manager: web.Client, host: web.Client }

data NewKey is Json { key: Text }

// Adds a model that's throttled from 90 degrees until it falls below 80.
pub fn add_model(manager: web.Client) -> Text {
  states = `{"name":"rack","states":[{"name":"hot","enter_celsius":90,"exit_celsius":80}]}`
  manager.post_json<Identified>("/models", states).id
}

// Adds a host with a model of its own.
pub fn add_rig(
  manager: web.Client,
  period: Str = "month",
  budget_seconds: Int = 200_000,
  max_gap_seconds: Int? = none,
) -> Rig {
  add_host(manager, add_model(manager), "rig-7", period, budget_seconds, max_gap_seconds)
}

pub fn add_host(
  manager: web.Client,
  model_id: Str,
  name: Str,
  period: Str = "month",
  budget_seconds: Int = 200_000,
  max_gap_seconds: Int? = none,
) -> Rig {
  host = json.object()
    .put("name", name)
    .put("model_id", model_id)
    .put("owner_email", "owner@example.com")
    .put("period", period)
    .put("budget_seconds", budget_seconds)
    .put("max_gap_seconds", max_gap_seconds)
  with_new_key(manager, manager.post_json<Identified>("/hosts", host.finish()).id)
}

pub fn with_new_key(manager: web.Client, id: Str) -> Rig {
  Rig { id, manager, host: client(manager.post_json<NewKey>("/hosts/{id}/key", `{}`).key) }
}

// Returns the first page of a manager's hosts.
pub fn hosts(manager: web.Client) -> List<Host> { manager.get_json<Page<Host>>("/hosts").items }

pub fn Rig.change(self, fields: Str) {
  _ = @manager.request("/hosts/{@id}", web.Request { method: "PATCH", body: :json(fields) })
}

pub fn Rig.log_ids(self) -> List<Text> {
  @manager.get_json<Page<Identified>>("/hosts/{@id}/logs").items.map(log => log.id)
}

pub fn Rig.upload(self, log: Str) -> web.SendResult {
  @host.send("/logs", web.Request { method: "POST", body: :bytes("text/csv", log) })
}

pub fn Rig.expect_upload(self, log: Str, status: u16) {
  sent = @upload(log)
  if sent.status() != some(status) {
    panic("an upload got {sent.status() else 0}, and not {status}")
  }
}

pub fn Rig.period(self, day: Str) -> Period {
  @manager.get_json<Period>("/hosts/{@id}/periods/{day}")
}

// A period's total, and the status of its mail if it has an alert.
pub data Total { seconds: Int, mail: Text? = none }

pub fn Rig.latest_totals(self) -> List<Total> {
  periods = @manager.get_json<Page<Period>>("/hosts/{@id}/periods?limit=200").items
  periods.map(period => Total { seconds: period.throttled_seconds, mail: period.alert?.mail })
}

pub fn Rig.wait_for_mails(self) {
  deadline = Clock.monotonic() + 30s
  while @latest_totals().any(total => total.mail is some(mail) and mail != "sent") {
    if Clock.monotonic() > deadline { panic("the mails weren't sent") }
    _ = tasks.sleep(100ms)
  }
}

pub fn Rig.history_size(self) -> Int { @manager.get_json<Host>("/hosts/{@id}").history_size }

pub fn Rig.expect_size(self, least: Int, most: Int) {
  size = @history_size()
  if not (least <= size <= most) {
    panic("a history's size is {size}, and not {least} to {most}")
  }
}

data Refusal is Json { error: Text, message: Text }

// Returns false if the log was refused for the host's own history. Any other refusal is a fault.
pub fn Rig.has_room_for(self, log: Str) -> Bool {
  :response(reply) = @upload(log) else panic("an upload got no reply")
  if reply.status == 201 { return true }

  refusal = reply.parse_json<Refusal>()
  if reply.status != 507
      or refusal.error != "history_full"
      or not refusal.message.contains("3,000,000") {
    panic("an upload got {reply.status} {refusal.error}: {refusal.message}")
  }

  false
}

// Writes a log with these seconds since 2026-06-01 began, and temperatures.
pub fn log_text(readings: [(Int, Int)]) -> Text {
  june = time.parse("2026-06-01T00:00:00Z") else panic("that's a time")
  var log = "time,celsius\n"
  for (second, celsius) in readings { log.add("{Timestamp.of(june + 1s * second)},{celsius}\n") }

  log
}

// Writes the log of a faulty sensor, which reads 95 at even seconds and 60 at odd ones.
pub fn flapping(first: Int, count: Size) -> Text {
  log_text(List.filled_by(count, i => (first + i, if (first + i) % 2 == 0 { 95 } else { 60 })))
}
