part of plan

// What stays true of a room's entry for its first spell, however the plan goes on.
spec fn Entry.is_for(self, demand: Demand, starts: Map<Text, Moment>, now: Moment) -> Bool {
  @room == demand.room
    and @spell is some(spell)
    and demand.first_spell == spell
    and starts.get(demand.room) is some(start)
    and now <= @due <= max(min(start, spell.start - handover), now)
    and demand.allows_warm_at(@warm_at, now)
}

// True if nothing has changed but the warming that's left, and the room is to be warm no sooner.
spec fn Entry.follows(self, earlier: Entry) -> Bool {
  @room == earlier.room
    and @spell == earlier.spell
    and @due == earlier.due
    and if earlier.warm_at is some(before) {
      @warm_at is some(time) and time >= before
    } else {
      @warm_at is none
    }
}

// Each of the rooms with a lane is a different one of the waiting room's rivals.
proof fn others_need_heat(rooms: [Str], demands: [Demand], waiting: Str) {
  require rooms.all_distinct(room => room), not rooms.has(waiting)
  require every room in rooms {
    any demand in demands { demand.room == room and demand.needs_heat() }
  }

  claim demands.count(other => other.room != waiting and other.needs_heat()) >= rooms.size

  spec others = demands.filter(other => other.room != waiting and other.needs_heat())
  pigeonhole(rooms, room => room, others.map(other => other.room[..]))
}
