{
  "time_zone": "America/Chicago",
  "heaters": {
    "boiler": {"rooms_at_once": 1},
    "furnace": {"rooms_at_once": 1}
  },
  "rooms": {
    "hall": {"heater": "boiler", "minimum": 8, "comfort": 20, "degrees_per_hour": 3},
    "nursery": {"heater": "boiler", "minimum": 8, "comfort": 22, "degrees_per_hour": 6},
    "sanctuary": {"heater": "furnace", "minimum": 13, "comfort": 19, "degrees_per_hour": 0.75}
  }
}
