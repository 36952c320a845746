film The Haircut
  days: 3
  daylight: 07:00-18:00
  move cost: 50

actor Mara
  rate: 100

place Flat
place Pier
  days: 2-3

scene 1: Long hair in the wind
  place: Pier
  cast: Mara
  length: 2h
  light: day
  before: haircut

scene 2: Scissors
  place: Flat
  cast: Mara
  length: 1h30m
  makes: haircut
