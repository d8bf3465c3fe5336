// The routes for temperature logs. A host uploads them, and its manager can get them back.
import error
import json { Json }
import settings
import streams
import time { Date }
import server/attachments
import server/http { Request, Response, SignedIn }
import server/verbs { Verbs }
import ./access
import ./alerts
import ./history
import ./log_file
import ./paging { Listing, Wanted }
import ./replay { Sample }
import ./state { Host, Log, State, database, history_full_message }
import ./timeline
import ./totals { HistoryFull }

const max_log_bytes = 16 << 20

// What one host may keep.
pub const quota = attachments.Options { max_files_per_owner: 100_000, max_bytes_per_owner: 1 << 30 }

// The size that an upload may take its host's history to.
pub data HistoryLimit { max_size: Size }

pub fn add_routes(edit router: http.Router<Text>) {
  // A log that fills the gaps between 20,000 earlier ones takes most of a second, and one that
  // its silences cut into 250,000 pieces takes about 300 MB.
  from_host = http.Options {
    caller_kinds: ["team_key"],
    max_body: max_log_bytes,
    cpu: 5s,
    memory: 512 << 20,
  }

  router.with(from_host, group => group.write("POST /logs", upload))
  router.read("GET /hosts/:id/logs", list)
  router.stream("GET /hosts/:id/logs/:log_id", download)
  router.write("DELETE /hosts/:id/logs/:log_id", delete)
}

data LogView is Json {
  id: Text,
  uploaded_at: Moment,
  bytes: Int,
  samples: Int,
  first_sample: Moment,
  last_sample: Moment,
}

fn view(log: Log) -> LogView {
  LogView {
    id: log.file.sha256,
    uploaded_at: log.uploaded_at,
    bytes: log.file.blob.size,
    samples: log.sample_count,
    first_sample: log.span.start,
    last_sample: log.span.end,
  }
}

fn upload(caller: SignedIn<Text>, request: Request, body: http.Body) -> Response {
  host_id = access.uploading_host(database.state(), database.members(), caller)
  now = Clock.now()
  samples = request.compute(() => Frozen.of(log_file.read(body.bytes, now)))
  span = timeline.span_of(samples)
  max_size = settings.Given<HistoryLimit>.get().max_size

  var position: Size = 0
  attachments.create(
    caller,
    host_id,
    database.upload_folder(),
    max_log_bytes,
    () => streams.next_from(body.bytes, edit position),
    database,
    (state, tx, file) => {
      // Its manager may have left while the file was being read and saved.
      _ = access.uploading_host(state, tx.members, caller)
      host = error.found(state.hosts.get(host_id))
      if state.logs.get((host_id, file.sha256)) is some(earlier) {
        return http.json_of(200, view(earlier))
      }

      log = Log { file, uploaded_at: tx.now, sample_count: samples.size, span }
      state.logs.insert((host_id, file.sha256), log)
      count_log(edit state, tx.now, host_id, host, samples, max_size) catch HistoryFull(_) {
        fail history_full(host_id)
      }

      http.json_of(201, view(log))
    },
  )
}

fn count_log(
  edit state: State,
  now: Moment,
  host_id: Str,
  host: Host,
  samples: [Sample],
  max_size: Size,
) {
  claim if fails { identical(state, old state) }
  claim if identical(state.hosts.row(host_id), some(host))
      and history.is_right(old state, host_id) {
    history.is_right(state, host_id)
  }

  claim every key: (Text, Date) {
    (old state).periods.row(key) is none or state.periods.row(key) is not none
  }

  periods = totals.add_log(edit state, host_id, host, samples, max_size)
  alerts.save_periods(edit state, now, host_id, host, periods)
}

fn history_full(host_id: Str) -> error.Error {
  refusal = error.new(507, "its history is full", code: "history_full")
  error.with_client_message(
    error.with_context(refusal, "host {host_id}"),  // so that the server's log says which
    history_full_message,
  )
}

fn list(caller: SignedIn<Text>, request: Request, id: Str, wanted: Wanted) -> Listing<LogView> {
  database.read(request, state => {
    _ = access.managed_host(state, caller.id, id)
    rows = state.logs.all_by(it => it.start).under(id).reversed()
    paging.listing(rows.page(wanted.from, wanted.limit, (_, log) => view(log)))
  })
}

fn managed_log(state: State, manager: Str, host_id: Str, log_id: Str) -> Log {
  _ = access.managed_host(state, manager, host_id)
  error.found(state.logs.get((host_id, log_id)))
}

fn download(caller: SignedIn<Text>, edit out: http.Stream, request: Request, id: Str, log_id: Str) {
  log = database.read(request, state => managed_log(state, caller.id, id, log_id))
  attachments.send(
    request,
    database.upload_folder(),
    log.file,
    "text/csv",
    "{log_id}.csv",
    edit out,
  )
}

// This frees the file's share of the host's quota. The time that it counted stays counted.
fn delete(caller: SignedIn<Text>, request: Request, id: Str, log_id: Str) -> Response {
  database.write(request, caller, (state, tx) => {
    _ = managed_log(state, tx.user_id, id, log_id)
    state.logs.remove((id, log_id))
    http.empty(204)
  })
}
