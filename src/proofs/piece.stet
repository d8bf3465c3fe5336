// Why thinning changes no total: a sample that changes no state only splits an interval in two.
part of piece

// Whether replaying `kept`, and then staying in that state until the last of `seen`, is as good as
// replaying `seen`.
spec fn is_shortcut(states: Table, kept: [Sample], seen: [Sample]) -> Bool {
  opaque
  kept.size > 0
    and seen.size > 0
    and is_rising(kept)
    and kept[kept.size - 1].time <= seen[seen.size - 1].time
    and every start: Position {
      if start.level <= states.size {
        level_after(states, start.level, kept) == level_after(states, start.level, seen)
          and every window: Span {
            throttled_micros(states, start, seen, window)
              == throttled_micros(states, start, kept, window) + micros_at(
                states,
                level_after(states, start.level, kept),
                kept[kept.size - 1].time,
                seen[seen.size - 1].time,
                window,
              )
          }
      }
    }
}

spec fn micros_at(states: Table, level: Level, from: Moment, to: Moment, window: Span) -> Int {
  if 1 <= level <= states.size and states[level - 1].throttled {
    overlap(from, to, window)
  } else {
    0
  }
}

proof fn keep_sample(states: Table, kept: [Sample], seen: [Sample], sample: Sample) {
  require is_shortcut(states, kept, seen), seen[seen.size - 1].time < sample.time
  claim is_shortcut(states, kept + [sample], seen + [sample])
}

proof fn drop_sample(states: Table, kept: [Sample], seen: [Sample], sample: Sample) {
  require is_shortcut(states, kept, seen), seen[seen.size - 1].time < sample.time
  require every level in 0..=states.size {
    next_level(states, level_after(states, level, seen), sample.celsius)
      == level_after(states, level, seen)
  }

  claim is_shortcut(states, kept, seen + [sample])
}
