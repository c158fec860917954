part of plan

// What stays true of a room's entry for its first spell, however the plan goes on.
spec fn Entry.is_for(self, demand: Demand, starts: Map<Text, Moment>, now: Moment) -> Bool {
  @room == demand.room
    and @first_spell() is some(first)
    and demand.first_spell == first.spell
    and starts.get(demand.room) is some(start)
    and now <= @due <= max(min(start, first.spell.start - handover), now)
    and demand.allows_warm_at(first.soonest, now)
}

// True if the entry could only want a lane now for a room that needs heat, and a cold room's would.
spec fn Entry.shows_need(self, demands: [Demand], now: Moment) -> Bool {
  if @purpose is :later_spell(_) {
    now < @due
  } else if @is_finished(now) {
    @first_spell()?.soonest is none
  } else {
    any demand in demands { demand.room == @room and demand.needs_heat() }
  }
}

// True if `warm_at` is none just for a warm room, and otherwise isn't too soon.
spec fn FirstSpell.allows(self, warm_at: Moment?) -> Bool {
  if @soonest is some(soonest) {
    warm_at is some(time) and time >= soonest
  } else {
    warm_at is none
  }
}

// True if nothing has changed but the warming that's left, and the room is to be warm no sooner.
spec fn Entry.follows(self, earlier: Entry) -> Bool {
  @room == earlier.room
    and @due == earlier.due
    and if earlier.first_spell() is some(before) {
      @first_spell() is some(first)
        and first.spell == before.spell
        and first.soonest == before.soonest
        and first.delay >= before.delay
    } else {
      @purpose == earlier.purpose
    }
}

// Each of the rooms with a lane is a different one of the waiting room's rivals.
proof fn others_need_heat(rooms: [Str], demands: [Demand], waiting: Str) {
  require rooms.all_distinct(room => room), not rooms.has(waiting)
  require every room in rooms {
    any demand in demands { demand.room == room and demand.needs_heat() }
  }

  claim demands.count(other => other.room != waiting and other.needs_heat()) >= rooms.size

  spec others = demands.filter(other => other.room != waiting and other.needs_heat())
  pigeonhole(rooms, room => room, others.map(other => other.room[..]))
}
