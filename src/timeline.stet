// Finds a host's pieces by time.
import ./gaps { MaxGap }
import ./history { has_none_before, has_none_between, is_free, is_free_moment, is_laid_out }
import ./piece { Piece }
import ./replay { Sample, Span, is_rising }
import ./state { Pieces }

pub fn stored(pieces: Pieces, key: (Text, Moment)) -> Piece {
  pieces.get(key) else panic("the key was just read from this table")
}

pub fn last_sample(pieces: Pieces, host_id: Str) -> Moment? {
  pieces.all().under(host_id).reversed().limit(1).values().first()?.span().end
}

fn key_before(pieces: Pieces, key: (Text, Moment)) -> (Text, Moment)? {
  claim match result {
    some(last) => last.0 == key.0
      and last.1 < key.1
      and pieces.row(last) is not none
      and has_none_between(pieces, key.0, last.1, key.1)
    none => has_none_before(pieces, key.0, key.1)
  }

  pieces.all().under(key.0).before(key).reversed().limit(1).keys().first()
}

fn keys_within(pieces: Pieces, host_id: Str, span: Span) -> List<(Text, Moment)> {
  claim every key: (Text, Moment) {
    result.has(key)
      == (key.0 == host_id and span.start <= key.1 <= span.end and pieces.row(key) is not none)
  }

  claim every j in 0..result.size {
    every i in 0..j { result[i].1 < result[j].1 }
  }

  pieces.all().under(host_id).from((host_id, span.start)).through((host_id, span.end)).keys()
}

// Returns the keys of the pieces that begin in `span` or just as it ends, as a lone sample's may,
// and of the last one to begin before it.
pub fn pieces_near(pieces: Pieces, host_id: Str, span: Span) -> List<(Text, Moment)> {
  claim every key in result { key.0 == host_id and pieces.row(key) is not none }
  claim every j in 0..result.size {
    every i in 0..j { result[i].1 < result[j].1 }
  }

  claim every start: Moment {
    if pieces.row((host_id, start)) is not none and span.start <= start <= span.end {
      result.has((host_id, start))
    }
  }

  claim has_none_before(pieces, host_id, span.start)
    or (result.size > 0
      and result[0].1 < span.start
      and has_none_between(pieces, host_id, result[0].1, span.start))

  within = keys_within(pieces, host_id, span)
  if key_before(pieces, (host_id, span.start)) is some(key) { [key] + within } else { within }
}

// Returns the times that are covered already, of those that a log with this span could overlap.
pub fn covered_near(pieces: Pieces, host_id: Str, span: Span) -> List<Span> {
  claim if is_laid_out(pieces, host_id) { piece.is_in_order(result) }
  claim if is_laid_out(pieces, host_id) {
    every from: Sample {
      every to: Sample {
        if span.start <= from.time <= to.time <= span.end {
          piece.is_new(from, to, result) == is_free(pieces, host_id, from.time, to.time)
        }
      }
    }
  }

  claim if is_laid_out(pieces, host_id) {
    every sample: Sample {
      if span.start <= sample.time <= span.end {
        piece.is_new_moment(sample, result) == is_free_moment(pieces, host_id, sample.time)
      }
    }
  }

  pieces_near(pieces, host_id, span).map(key => stored(pieces, key).span())
}

pub fn span_of(samples: [Sample]) -> Span {
  Span { start: samples[0].time, end: samples[samples.size - 1].time }
}

// Returns a log with those of the host's lone samples that it meets, since they came first.
pub fn joined_with_lone(
  pieces: Pieces,
  host_id: Str,
  samples: [Sample],
  max_gap: MaxGap?,
) -> List<Sample> {
  claim result.size >= samples.size
  claim if is_rising(samples) { is_rising(result) }
  claim if max_gap is none { identical(result, samples) }

  if max_gap is none { return copy samples }

  var lone = List<Sample>(), covered = List<Span>()
  for key in pieces_near(pieces, host_id, span_of(samples)) {
    near = stored(pieces, key)
    if near.samples.size == 1 { lone.push(near.samples[0]) } else { covered.push(near.span()) }
  }

  piece.with_lone_samples(samples, lone, covered, max_gap)
}
