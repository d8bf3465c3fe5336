// Each host's logs, the pieces that are kept of them and its totals, and the rules on those.
part of state

pub data Log { file: attachments.File, uploaded_at: Moment, sample_count: Size, span: Span }

pub data LogIndexes { start: store.Index<(Text, Moment)> }

pub LogIndexes is store.Indexes<(Text, Text), Log> {
  fn add_keys(edit self, key: (Text, Text), log: Log) { @start.add((key.0, log.span.start)) }
}

pub type Pieces = store.Table<(Text, Moment), Piece, store.InMemory, PieceIndexes>

// The store adds these amounts up as it starts and at each edit, so none of them is saved.
pub data PieceIndexes { size: store.Index<Text>, observed_micros: store.Index<(Text, Date)> }

pub PieceIndexes is store.Indexes<(Text, Moment), Piece> {
  fn add_keys(edit self, key: (Text, Moment), piece: Piece) {
    @size.add_amount(key.0, piece.size())

    // A row doesn't know its host's kind of period, but every period is made of whole days.
    for day in PeriodKind.day.periods_in(piece.observed()) {
      part = piece.observed().cut_to(PeriodKind.day.span(day)) else panic("it has time that day")
      @observed_micros.add_amount((key.0, day), part.length().micros())
    }
  }
}

pub type Total = Duration where it >= 0s

pub data Period { throttled: Total = 0s, budget_seconds: BudgetSeconds }

// A total that just equals its budget hasn't passed it.
pub fn Period.is_over_budget(self) -> Bool {
  claim result == (@throttled.micros() > @budget_seconds * 1_000_000)

  @throttled > Duration.from_seconds(@budget_seconds)
}

// A period has its budget even while it has no total.
pub fn Host.empty_period(self, first_day: Date) -> Period {
  Period { budget_seconds: @budget_for(first_day) }
}

pub fn State.period(self, host_id: Str, host: Host, first_day: Date) -> Period {
  @periods.get((host_id, first_day)) else host.empty_period(first_day)
}

pub fn State.history_size(self, host_id: Str) -> Size { @pieces.sum_by(it => it.size, host_id) }

// All the time that counts in one of a host's periods, throttled or not.
pub fn State.observed(self, host_id: Str, period: Span) -> Duration {
  days = time.date(period.start).through(time.date(period.end - 24h))
  micros = days.sum(day => @pieces.sum_by(it => it.observed_micros, (host_id, day)))
  Duration.checked_from_micros(micros) else panic("observed time fits in its period")
}

// Each host whose pieces changed, with the starts of the first and the last of those. An upload
// may change 100,000, which is too many to look up each one's caller and neighbors.
type ChangedPieces = Map<Text, (Moment, Moment)>

fn changed_pieces(before: Pieces, after: Pieces) -> ChangedPieces {
  var changed: ChangedPieces = Map()
  _ = after.all_changes(before, ((host_id, start), _, _) => {
    edit starts = changed.get_or_insert(host_id, (start, start))
    starts = (min(starts.0, start), max(starts.1, start))
    true
  })

  changed
}

fn pieces_never_overlap(after: State, changed: ChangedPieces, edit tx: Tx) {
  holds = changed.all((id, (first, last)) => after.are_apart(id, first, last))
  tx.guard_rule("no time is in two of a host's pieces", holds)
}

// Whether the host's pieces that begin from `first` to `last`, and their neighbors, are each
// under the right key and clear of the next.
fn State.are_apart(self, host_id: Str, first: Moment, last: Moment) -> Bool {
  earlier = @pieces.all().under(host_id).before((host_id, first)).reversed().limit(1).values()
  var free_from = earlier.first()?.span().end else first
  for row in @pieces.all().under(host_id).from((host_id, first)) {
    (start, span) = (row.key().1, row.value().span())
    if start != span.start or start < free_from { return false }
    if start > last { break }
    free_from = span.end
  }

  true
}

// Time that was forgotten would be counted again, if its log were sent again.
fn history_lasts_as_long_as_host(before: State, after: State, edit tx: Tx) {
  holds = after.pieces.all_changes(
    before.pieces,
    ((host_id, _), was, now) => was is none
      or not after.hosts.has(host_id)
      or (was is some(earlier) and now is some(later) and later.keeps(earlier)),
  )
    and after.periods.all_changes(
      before.periods,
      ((host_id, _), _, now) => now is not none or not after.hosts.has(host_id),
    )
  kept = tx.keeps_rule("samples and totals last as long as their host", holds)
  proved require kept
}

// The prover doesn't follow an index's sums, so this is checked for the figures that are shown.
fn total_fits_observed_time(before: State, after: State, edit tx: Tx) {
  holds = after.periods.all_changes(before.periods, ((host_id, first_day), _, now) => {
    period = now else return true
    span = (after.hosts.get(host_id) else return true).period.span(first_day)
    observed = after.observed(host_id, span)
    0s < observed <= span.length() and period.throttled <= observed
  })

  tx.guard_rule("a period has observed time, which its total fits in", holds)
}

// Every total is the throttled time in its host's history. That's too slow to check as it runs, so
// it's only proved.
spec fn totals_stay_right(before: State, after: State) -> Bool {
  if history.all_are_right(before) { history.all_are_right(after) }
}
