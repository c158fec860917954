// Drawn days of bookings, for tests that try a rule on many of them.
import random
import ./building { Rate }
import ./fixtures { booked }
import ./wing { Wing }

// Four rooms, with six meetings that start within eight hours from the minute `first`.
pub fn random_wing(seed: Int, first: Int) -> Wing {
  var rng = random.new(seed)
  rates = List.filled_by(4, _ => Rate(5 + rng.below(10)))
  bookings = List.filled_by(6, _ => {
    start = first + 30 * rng.below(16)
    booked("{rng.below(4)}", start, start + 30 + rng.below(90))
  })

  Wing { ..Wing(rates, [1 + rng.below(3)], bookings), rng }
}

// Six rooms with two meetings each, which is usually more than their heater can keep up with.
pub fn crowded_wing(seed: Int) -> Wing {
  var rng = random.new(seed)
  rates = List.filled_by(6, _ => Rate(3 + rng.below(8)))
  bookings = List.filled_by(12, at => {
    start = 30 + 15 * rng.below(32)
    booked("{at % 6}", start, start + 30 + rng.below(120))
  })

  Wing { ..Wing(rates, [1 + rng.below(2)], bookings), rng }
}
