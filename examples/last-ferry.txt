# A graduation film, with a haircut and a wrecked kitchen.

film The Last Ferry
  days: 10
  off: 6
  start: 2027-04-12
  hours: 07:00-01:00
  daylight: 06:45-19:30
  longest day: 11h
  rest: 12h
  move time: 1h
  move cost: 60

actor Mara
  rate: 150
actor Jon
  rate: 120
actor Ilse
  rate: 200
actor Teo
  rate: 80
actor Ferryman
  rate: 100
actor Nurse
  rate: 62.50

place Kitchen
place Bathroom
place Pier
place Ferry
  days: 3-5, 9
  hours: 09:00-17:00
place Clinic
  days: 7
place Cafe
  days: 1-2, 8-9
  hours: 14:00-23:00
place Beach

scene 1: Mara comes ashore
  place: Pier
  cast: Mara, Ferryman
  length: 3h
  light: day
  before: haircut

scene 2: Nobody meets her
  place: Pier
  cast: Mara
  length: 1h30m
  light: day
  before: haircut

scene 3: The old key
  place: Kitchen
  cast: Mara
  length: 2h
  before: haircut, wrecked kitchen

scene 4: Breakfast with Mother
  place: Kitchen
  cast: Mara, Ilse
  length: 4h
  light: day
  before: haircut, wrecked kitchen

scene 5: Jon mends nets
  place: Beach
  cast: Jon, Teo
  length: 2h30m
  light: day

scene 6: An awkward coffee
  place: Cafe
  cast: Mara, Jon
  length: 3h30m
  before: haircut

scene 7: Ilse hides the letter
  place: Kitchen
  cast: Ilse
  length: 1h30m
  light: night
  before: wrecked kitchen

scene 8: The pills
  place: Bathroom
  cast: Mara, Ilse
  length: 2h
  before: haircut

scene 9: Teo's kite
  place: Beach
  cast: Mara, Teo
  length: 3h
  light: day
  before: haircut

scene 10: The waiting room
  place: Clinic
  cast: Ilse, Nurse
  length: 2h

scene 11: The diagnosis
  place: Clinic
  cast: Mara, Ilse, Nurse
  length: 3h30m
  before: haircut

scene 12: Jon asks for work
  place: Ferry
  cast: Jon, Ferryman
  length: 2h30m
  light: day

scene 13: Closing time
  place: Cafe
  cast: Jon, Teo
  length: 2h
  light: night

scene 14: Supper for three
  place: Kitchen
  cast: Mara, Ilse, Jon
  length: 4h
  light: night
  before: haircut, wrecked kitchen

scene 15: Mara cuts her hair
  place: Bathroom
  cast: Mara
  length: 2h30m
  makes: haircut

scene 16: Ilse sees it
  place: Kitchen
  cast: Mara, Ilse
  length: 2h
  light: day
  after: haircut
  before: wrecked kitchen

scene 17: Lights across the water
  place: Pier
  cast: Jon, Ferryman
  length: 2h
  light: night

scene 18: The quarrel
  place: Kitchen
  cast: Mara, Jon
  length: 4h
  light: night
  after: haircut
  makes: wrecked kitchen

scene 19: Teo runs away
  place: Beach
  cast: Teo
  length: 1h30m
  light: night

scene 20: The search
  place: Beach
  cast: Mara, Jon, Teo
  length: 3h
  light: night
  after: haircut

scene 21: Sweeping up
  place: Kitchen
  cast: Ilse, Teo
  length: 2h
  light: day
  after: wrecked kitchen

scene 22: The night nurse
  place: Clinic
  cast: Ilse, Nurse
  length: 2h
  light: night

scene 23: Two tickets
  place: Cafe
  cast: Mara, Jon
  length: 2h
  after: haircut

scene 24: Gulls
  place: Pier
  length: 1h
  light: day

scene 25: Goodbye on the pier
  place: Pier
  cast: Mara, Ilse, Teo
  length: 3h
  light: day
  after: haircut

scene 26: The last ferry
  place: Ferry
  cast: Mara, Jon, Ferryman
  length: 4h
  light: day
  after: haircut
