// A host model's throttle table, and how a temperature moves a host between its states.
import json { Json }

pub type Celsius = F64 where -273.15 <= it <= 1000.0

// Names go into mails, so they can't have line breaks or other control characters.
pub type Name = Text
  where 1 <= it.char_count() <= 100 and not it.chars.any(c => c.is_unsafe_to_print()),
    "must be 1 to 100 printable characters"

pub data ThrottleState is Json {
  name: Name,
  enter_celsius: Celsius,
  exit_celsius: Celsius,
  throttled: Bool = true,
}

const max_states = 16

// The states go from coolest to hottest. Below them all, a host runs normally.
pub type OrderedStates = List<ThrottleState>
  where 1 <= it.size <= max_states and is_ordered(it),
    "must have 1 to 16 states, in rising order of enter_celsius"

// With this `where` on each state instead, the access test can't make `throttled` work.
pub type Table = OrderedStates
  where it.all(state => state.exit_celsius < state.enter_celsius),
    "exit_celsius must be below enter_celsius"

fn is_ordered(states: [ThrottleState]) -> Bool {
  every i in 0..states.size {
    every j in 0..i { states[j].enter_celsius < states[i].enter_celsius }
  }
}

// The state that a host is in. 0 is normal running, and 1 is the table's first state.
pub type Level = Int where 0 <= it <= max_states

pub fn next_level(states: Table, level: Level, celsius: Celsius) -> Level {
  claim result <= states.size

  // It enters a state only by reaching the entry threshold, and always does then.
  claim every i in level..result { celsius >= states[i].enter_celsius }
  claim every i in result..states.size { celsius < states[i].enter_celsius }

  // It leaves a state only by falling below the exit threshold, and always does then.
  claim every i in result..min(level, states.size) { celsius < states[i].exit_celsius }
  claim if result > 0 { celsius >= states[result - 1].exit_celsius }

  for i, state in reverse states {
    threshold = if i < level { state.exit_celsius } else { state.enter_celsius }
    if celsius >= threshold { return i + 1 }
  }

  0
}

pub fn is_throttled(states: Table, level: Level) -> Bool {
  level > 0 and states[level - 1].throttled
}

pub fn state_name(states: Table, level: Level) -> Text {
  if level == 0 { "normal" } else { states[level - 1].name }
}
