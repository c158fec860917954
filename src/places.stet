// Tracks the rooms that one heater may be warming right now.
//
// A plan can change at any moment, but a thermostat acts on its last answer until that expires, and
// a reply that tells it to stop may be lost. So a room keeps its place until every answer that told
// it to warm has expired, and there's deliberately no way to give a place back.
import ./building { Capacity }

// No place is granted before `opens_at`, while an earlier process's answers may still be in force.
pub type Places {
  pub readonly capacity: Capacity,
  pub readonly opens_at: MonotonicTime,
  expiries: Map<Text, MonotonicTime>,
}
  claim @expiries.size <= @capacity

pub fn Places.new(capacity: Capacity, opens_at: MonotonicTime) -> Places {
  Places { capacity, opens_at, expiries: Map() }
}

pub fn Places.is_held(self, room: Str, time: MonotonicTime) -> Bool {
  @expiries.get(room) is some(expiry) and time < expiry
}

// True if no room has lost a place, or any of its time there, from `now` onward.
pub spec fn Places.honors(self, earlier: Places, now: MonotonicTime) -> Bool {
  every room: Text {
    every time: MonotonicTime {
      if now <= time and earlier.is_held(room, time) { @is_held(room, time) }
    }
  }
}

// True if the heater is open, and neither the other rooms' places nor the `freezing` rooms fill it.
pub spec fn Places.can_spare(self, room: Str, freezing: [Text], now: MonotonicTime) -> Bool {
  placed = @expiries.count((other, until) => other != room and now < until)
  unplaced = freezing.count(other => other != room and not @is_held(other, now))
  now >= @opens_at and placed + unplaced < @capacity
}

// Gives the room a place until `expiry`, if there's one to spare. The `freezing` rooms are below
// their minimum, so they use the heater whether or not they have a place.
pub fn Places.request(
  edit self,
  room: Str,
  freezing: [Text],
  now: MonotonicTime,
  expiry: MonotonicTime,
) -> Bool {
  claim @capacity == old @capacity and @opens_at == old @opens_at
  claim @honors(old self, now)
  claim result == (old self).can_spare(room, freezing, now)
  claim if result {
    every time: MonotonicTime {
      if time < expiry { @is_held(room, time) }
    }
  }

  // Nothing else is taken.
  claim every other: Text {
    every time: MonotonicTime {
      if @is_held(other, time) and not (old self).is_held(other, time) {
        result and other == room and time < expiry
      }
    }
  }

  @expiries.retain((_, until) => now < until)
  others = @expiries.size - if @expiries.has(room) { 1 } else { 0 }
  unplaced = freezing.count(other => other != room and not @expiries.has(other))
  if now < @opens_at or others + unplaced >= @capacity { return false }
  @expiries[room] = max(expiry, @expiries.get(room) else expiry)
  true
}
