// src/misreadings.tests and src/learning.tests try these rules on whole days.
import ./fixtures { minute }

fn asking(rate: Rate, previous_reading: Temperature, reading: Temperature) -> Situation {
  next = Spell { start: minute(600), end: minute(660), goal: 20 }
  Situation { rate, reading, previous_reading, next, following_start: none, now: minute(0) }
}

test "a reading is confirmed if it's within half an hour's warming of the one before" {
  (reading, is_confirmed) =
    each<(Temperature, Bool)>((11.5, true), (11.6, false), (8.5, true), (8.4, false))
  own = Commitment().after(asking(3.19, 10, reading), is_due: false, :idle, (_, _) => none)
  expect own.neighbor_basis(3.19, reading, :confirmed)?.reading
    == if is_confirmed { some(reading) } else { none }
}

// Half an hour's warming is a degree at its new rate, and half a degree at its old one.
test "if only its slowest rate has a room due, its reading has to be confirmed by that rate" {
  (reading, is_confirmed) = each<(Temperature, Bool)>((10.5, true), (10.6, false))
  waiting = Commitment().after(asking(1, 0, 10), is_due: true, :waiting, (_, _) => none)
  own = waiting.after(
    asking(2, 10, reading),
    is_due: true,
    :warming,
    (basis, _) => minute(if basis.rate == 1 { 0 } else { 300 }),
  )
  expect own.begun?.is_confirmed == is_confirmed
}
