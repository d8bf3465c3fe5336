// Reads an uploaded temperature log, which is CSV with the columns `time` and `celsius`.
import csv
import error
import time
import ./replay { Sample, is_rising }
import ./throttle { Celsius }

// A sample from the future would take the place of the real one, when that came.
const max_clock_skew = 10m

// This bounds the periods that a log's own samples are in. It doesn't bound an upload's mails,
// since a late log can change the state in any number of later periods.
const max_span = 24h * 366

// A log's samples, which are in order of time.
pub type Samples = List<Sample> where it.size >= 2

pub fn read(bytes: [u8], now: Moment) -> Samples fails error.Error {
  claim if succeeds { is_rising(result) }

  // A file that's still being written may end in half a number, which looks like a whole one.
  if bytes.last() is some(last) and last != '\n' {
    line = bytes.count(byte => byte == '\n') + 1
    fail invalid("line {line}: the line break at its end is missing, so the log may be cut off")
  }

  text = bytes.utf8() else fail invalid("the log isn't UTF-8 text")
  samples = read_rows(text, now) catch csv.ParseError(e) {
    fail invalid("line {e.line} isn't valid CSV")
  }

  if samples.size < 2 { fail invalid("a log needs at least two samples") }
  if samples[samples.size - 1].time - samples[0].time > max_span {
    fail invalid("a log may span at most 366 days")
  }

  samples
}

const max_columns = 1_000

fn read_rows(text: Str, now: Moment) -> List<Sample> {
  claim if succeeds { is_rising(result) }

  var rows = csv.named_reader(text, ',', max_cells: max_columns), samples = List<Sample>()
  time_column = rows.names.find("time") else fail invalid("the header has no time column")
  celsius_column = rows.names.find("celsius") else fail invalid("the header has no celsius column")
  while rows.next() {
    taken_at = time.parse(rows.row[time_column].trim())
      else fail invalid("line {rows.line}: time must be like 2027-01-07T09:30:00Z")
    if taken_at < Moment.epoch() { fail invalid("line {rows.line}: time is before 1970") }
    if taken_at > now + max_clock_skew { fail invalid("line {rows.line}: time is in the future") }
    if samples.last() is some(previous) and taken_at <= previous.time {
      fail invalid("line {rows.line}: time must be later than the sample before")
    }

    celsius = read_celsius(rows.row[celsius_column])
      else fail invalid("line {rows.line}: celsius must be a number from -273.15 to 1000")
    samples.push(Sample { time: taken_at, celsius })
  }

  samples
}

fn read_celsius(cell: Str) -> Celsius? { Celsius.of(try cell.trim().to_float()) }

fn invalid(reason: error.Sentence) -> error.Error { error.bad_request(reason, code: "bad_log") }
