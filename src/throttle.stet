// A host model's throttle table.
import json { Json }

pub type Celsius = F64 where -273.15 <= it <= 1000.0
pub type Name = Text where 1 <= it.char_count() <= 100

pub data ThrottleState is Json {
  name: Name,
  enter_celsius: Celsius,
  exit_celsius: Celsius,
  throttled: Bool = true,
} where exit_celsius < enter_celsius, "exit_celsius must be below enter_celsius"

const max_states = 16

// The states go from coolest to hottest. Below them all, a host runs normally.
pub type Table = List<ThrottleState>
  where 1 <= it.size <= max_states and is_ordered(it),
    "must have 1 to 16 states, in rising order of enter_celsius"

fn is_ordered(states: [ThrottleState]) -> Bool {
  every i in 1..states.size { states[i - 1].enter_celsius < states[i].enter_celsius }
}
