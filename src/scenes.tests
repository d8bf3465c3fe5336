// Helpers for the tests that run the real server on a simulated network, disk and clock.
import json
import time { Date }
import server/attachments
import server/scenarios {
  Reply, TestClient, anonymous, as_user, checkpoint, mail_relay_address, wait,
}
import ./logs { HistoryLimit }
import ./main
import ./state { max_history_size }

fn test_settings() -> List<Text> {
  ["SMTP={mail_relay_address("smtp")}", "MAIL_FROM=throttle@example.com", "JOIN_CODE=lab-join-code"]
}

pub fn with_server(scene: fn()) { scenarios.run(main.main, settings: test_settings(), scene) }

const small_quota = attachments.Options { max_files_per_owner: 3, max_bytes_per_owner: 1_000 }

fn serve_with_small_quota() -> u8 {
  main.serve(small_quota, HistoryLimit { max_size: max_history_size }) catch _ { return 1 }
  0
}

pub fn with_small_quota(scene: fn()) {
  scenarios.run(serve_with_small_quota, settings: test_settings(), scene)
}

fn serve_with_small_histories() -> u8 {
  main.serve(logs.quota, HistoryLimit { max_size: 40 }) catch _ { return 1 }
  0
}

// A history's size may be 40.
pub fn with_small_histories(scene: fn()) {
  scenarios.run(serve_with_small_histories, settings: test_settings(), scene)
}

pub fn sign_up(name: Str) -> TestClient {
  as_user(name).with_login(
    anonymous().post("/join", "code=lab-join-code&name={name}&password={name}+password", :form)
  )
}

pub fn log_in(name: Str) -> TestClient {
  as_user(name)
    .with_login(anonymous().post("/login", "name={name}&password={name}+password", :form))
}

const warm_state = `{"name":"warm","enter_celsius":70,"exit_celsius":65,"throttled":false}`
pub const hot_state = `{"name":"hot","enter_celsius":90,"exit_celsius":80,"throttled":true}`
pub const critical_state = `{"name":"critical","enter_celsius":100,"exit_celsius":95}`
const three_states: List<Text> = [warm_state, hot_state, critical_state]

pub fn add_model(manager: TestClient, states: [Text] = three_states) -> Reply {
  manager.post("/models", "\{\"name\":\"{manager.name} rack\",\"states\":[{states.join(",")}]}")
}

// How a host is set up. A test gives only the fields that it's about.
pub data Setup {
  name: Text = "rig-7",
  states: List<Text> = three_states,
  owner_email: Text = "bo@example.com",
  copy_email: Text? = none,
  period: Text = "day",
  budget_seconds: Int = 600,
  max_gap_seconds: Int? = none,
}

// Adds a host's model, and returns the body that would add the host.
pub fn host_json(manager: TestClient, setup: Setup = Setup {}) -> Text {
  var body = json.object()
    .put("name", setup.name)
    .put("model_id", add_model(manager, setup.states).text_at("id"))
    .put("owner_email", setup.owner_email)
    .put("period", setup.period)
    .put("budget_seconds", setup.budget_seconds)
  if setup.copy_email is some(address) { body = body.put("copy_email", address) }
  if setup.max_gap_seconds is some(seconds) { body = body.put("max_gap_seconds", seconds) }
  body.finish()
}

// A host, with its manager's client and its own.
pub data Rig { manager: TestClient, path: Text, host: TestClient }

// Adds a host, with a model and a key of its own.
pub fn add_rig(manager: TestClient, setup: Setup = Setup {}) -> Rig {
  path = "/hosts/{manager.post("/hosts", host_json(manager, setup)).text_at("id")}"
  Rig { manager, path, host: new_key(manager, path) }
}

pub fn new_key(manager: TestClient, host_path: Str) -> TestClient {
  key = manager.post("{host_path}/key", `{}`).text_at("key")
  as_user("{manager.name}'s host").with_header("authorization", "Bearer {key}")
}

// A scene begins on Monday 2027-03-01, so the tests' logs are from December 2026.
pub fn december(day: Int) -> Date { Date { year: 2026, month: 12, day } }

pub const monday = december(7)

// Takes a time in UTC, such as "09:30" or "09:30:01".
pub fn at(clock: Str, day: Date = monday) -> Moment {
  seconds = if clock.size == 5 { ":00" } else { "" }
  time.parse("{day}T{clock}{seconds}Z") else panic("that's a time")
}

// Each sample's time and temperature.
pub type Readings = List<(Moment, Int)>

// That's 900 s throttled, which passes a budget of 600 s.
pub fn hot_log(day: Date = monday) -> Readings { [(at("09:00", day), 95), (at("09:15", day), 60)] }

pub fn log_text(readings: Readings) -> Text {
  rows = readings.map(((taken_at, celsius)) => "{taken_at},{celsius}\n")
  "time,celsius\n{rows.join("")}"
}

// Uploads a new log, which has to be taken.
pub fn Rig.upload(self, readings: Readings) { expect @try_upload(readings).status() == 201 }

pub fn Rig.try_upload(self, readings: Readings) -> Reply {
  @host.post("/logs", log_text(readings), :text)
}

pub fn Rig.get(self, path: Str) -> Reply { @manager.get("{@path}{path}") }

pub fn Rig.history_size(self) -> Int { @get("").int_at("history_size") }

// Gets the period that has this day.
pub fn Rig.period(self, day: Date) -> Reply { @get("/periods/{day}") }

pub fn Rig.throttled(self, day: Date) -> Duration {
  Duration.from_seconds(@period(day).int_at("throttled_seconds"))
}

// Returns the period's throttled and observed seconds.
pub fn Rig.times(self, day: Date) -> (Int, Int) {
  period = @period(day)
  (period.int_at("throttled_seconds"), period.int_at("observed_seconds"))
}

// Returns the seconds of each of the period's worst stretches.
pub fn Rig.stretches(self, day: Date) -> List<Int> {
  period = @period(day)
  count = period.int_at("worst_stretches.size")
  List.filled_by(count, i => period.int_at("worst_stretches.{i}.seconds"))
}

pub fn Rig.mail_status(self, day: Date) -> Text { @period(day).text_at("alert.mail") }

// Asks for the period's mail to be tried again, and returns the answer's status.
pub fn Rig.retry_mail(self, day: Date) -> Int {
  @manager.post("{@path}/periods/{day}/retry-mail", "").status()
}

// Returns how many mails the relay is given during these steps, and the minute after them.
pub fn mails_sent(steps: fn()) -> Int {
  since = checkpoint()
  steps()
  wait(1m)
  since.outgoing_calls("MAIL").size
}
