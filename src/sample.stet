// A thermostat's reading, and when it came.
import ./building { Temperature }

pub data Sample { reading: Temperature, time: MonotonicTime }
