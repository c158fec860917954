# Room Warmup Answers

A UDP server that tells each thermostat in a church what to aim for, and when to ask again.
