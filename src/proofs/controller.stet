part of controller

// True if this is the asking room's own demand.
spec fn Controller.describes(self, demand: Demand, question: Question, own: Basis) -> Bool {
  demand.room == question.name
    and demand.first_spell == @upcoming(question.name, question.now).first()
    and demand.warming_time == @church.warming_time(
      own.rate,
      own.reading,
      @goal(question.name, question.room, question.now),
    )
}

// True if this demand is from another room on the heater, and agrees with its last reading.
spec fn Controller.describes_neighbor(self, demand: Demand, question: Question) -> Bool {
  @neighbors(question.name, question.room).has(demand.room)
    and (demand.recovery_time > 0s) == @is_freezing(demand.room, question.now)
    and (demand.warming_time > 0s and demand.first_spell is not none)
      == @is_cold_and_booked(demand.room, question.now)
}

// Each demand is for a different room, so counting demands counts rooms.
proof fn counts_agree(
  demands: [Demand],
  picks: fn(Demand) -> Bool,
  names: [Text],
  keeps: fn(Text) -> Bool,
) {
  require are_for_different_rooms(demands), names.all_distinct(name => name)
  require every demand in demands {
    if picks(demand) { names.has(demand.room) and keeps(demand.room) }
  }

  claim demands.count(picks) <= names.count(keeps)
  claim if every name in names {
    if keeps(name) {
      any demand in demands { demand.room == name and picks(demand) }
    }
  } {
    demands.count(picks) == names.count(keeps)
  }

  pigeonhole(demands.filter(picks), demand => demand.room, names.filter(keeps))
  if every name in names {
    if keeps(name) {
      any demand in demands { demand.room == name and picks(demand) }
    }
  } {
    pigeonhole(names.filter(keeps), name => name, demands.filter(picks).map(demand => demand.room))
  }
}

// Turns what the plan and the places say of demands into what `answer` claims of rooms.
proof fn Controller.demands_show_neighbors(self, question: Question, demands: [Demand]) {
  require are_for_different_rooms(demands)
  require every demand in demands {
    demand.room == question.name or @describes_neighbor(demand, question)
  }

  require every other in @neighbors(question.name, question.room) {
    if @is_freezing(other, question.now) {
      any demand in demands { demand.room == other }
    }
  }

  claim if @church.heaters.get(question.room.heater) is some(heater)
      and demands.count(other => other.room != question.name and other.needs_heat())
        >= heater.rooms_at_once {
    @has_rivals(question.name, question.room, question.now)
  }

  claim if @places.get(question.room.heater) is some(own) {
    freezing = demands.filter(demand => demand.recovery_time > 0s).map(demand => demand.room)
    own.can_spare(question.name, freezing, question.now.steady)
      == @has_spare_place(question.name, question.room, question.now)
  }

  spec name = question.name
  spec now = question.now
  spec neighbors = @neighbors(name, question.room)
  prove neighbors.all_distinct(other => other)
  counts_agree(
    demands,
    other => other.room != name and other.needs_heat(),
    neighbors,
    other => @is_freezing(other, now) or @is_cold_and_booked(other, now),
  )
  if @places.get(question.room.heater) is some(own) {
    counts_agree(
      demands,
      other => other.recovery_time > 0s
        and other.room != name
        and not own.is_held(other.room, now.steady),
      neighbors,
      other => @is_freezing(other, now) and other != name and not own.is_held(other, now.steady),
    )
  }
}
