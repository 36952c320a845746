# Notes

## Open questions about the spec
None.

## Rules that must always hold
1. Every scene is shot exactly once, or I'm told that it doesn't fit.
2. No change is planned until every scene that needs the thing intact has been shot, and no scene
   that needs it changed is shot too early. No scene is planned that needs intact something that's
   already changed.
3. The crew gets its full rest between one day's wrap and the next call, whoever is in the scenes,
   and every actor gets theirs, however short the crew's is. That holds for every new scene, counting
   from the recorded times too. An actor's rest ends at their own call, so make-up is no part of it.
4. An actor is paid for each day from their first to their last, recorded or planned, and for no
   other.
5. A day scene is planned wholly in daylight, and a night scene wholly in the dark.
6. Each day that's planned can really be shot: one scene at a time, with time to move, within the
   working hours, and only while we have the place.
7. A range of times that may be by the twelve-hour clock, such as `9:00-5:00`, never yields a plan.
8. What's been shot stays as I recorded it. It's never moved or shot again, and nothing new lands on
   a day that's over.
9. On every call sheet, each actor's call is exactly their make-up time before their first scene of
   that day.
10. A slip like `place hours: 14:00-17:00` or `rate: 1.500` never yields a plan.
11. Whichever of README.md's line breaks my file has, I get the same plan, or the same refusal.
12. No coming day is left empty if everything after it could be shot one day sooner, at the same
    times, breaking no rule.

## Other rules
- Both rests go by the clock, also after a wrap past midnight, and exactly that long is enough. They
  outrank fitting a scene in. A scene that they keep out is listed as one with no room.
- The crew's rest is `crew rest`, or `rest` if that's left out. The crew isn't paid or charted.
- A change of place overnight is a move. It needs its move time, but can be made within the rest, so
  the two aren't added.
- If a scene that needs something intact doesn't fit, the change is held back and listed as not
  fitting too, since that scene could never be picked up afterwards.
- A day off between an actor's first and last day is paid, as a day of waiting.
- One more scene always beats any saving. Among plans that cost the same, the one with fewer paid
  days and moves wins, and then the one that finishes on an earlier day.
- "One day sooner" goes by the calendar. If that would put a scene on a day off, or on a day when its
  place isn't lent, the empty day may stay, even where a longer jump would work.
- Waiting within a day isn't ranked, since it isn't paid. So a night scene may be put before dawn,
  ahead of a long wait, where another order would cost the same and have none.
- A night that runs past midnight belongs to the day that it started on, for pay and for a place's
  days. Its times are printed like 01:00+1.
- A night shoot's day ends with its working hours, even after sunrise. With `hours: 18:00-11:00`, a
  scene at 09:00+1 may fall on a day off, or on the morning after the last day of a place that has
  no hours or opens before sunrise.
- A place's hours belong to the day on which they open. So `days: 3` with `hours: 18:00-09:00` lasts
  until the morning of day 4, and doesn't include the morning of day 3. Hours that open between a
  night shoot's midnight and sunrise belong to that night.
- An actor has one call a day, and their wrap is the end of their last scene.
- Make-up needs no crew, light or place, and any number of actors can have it at once, during other
  scenes or a move. The day's own call, the working hours, the longest day and the crew's rest go by
  the scenes alone.
- A call before midnight is printed like 23:30-1. It belongs to its scene's day and adds no paid day,
  so by the clock it may fall on a day off, on a day that's over, or on the eve of day 1.
- The table of actors has an `On set` column just on the days when someone in it has make-up.
- Once its scenes and their order are chosen, a day is timed to be as short as the later days allow,
  so that people aren't called just to wait for nightfall. If timings tie, the earliest wrap wins.
- The daylight is the same on every day, and every day has 24 hours. For a shoot across the night
  when the clocks go forward, add an hour to each rest.
- A file is refused, with a line number, if it has an unknown or repeated name or line, a change
  that no scene makes or that two do, or changes that go in a circle.
- Prices are in whole cents, up to 1,000,000,000, with no currency. Lengths are whole minutes, up to
  24h. A file is refused if its cost could pass what can be counted, about 92,000 trillion.
- The record is fact, whatever rules on length, light, hours, loans, days off, the longest day, move
  time or rest it broke. Pay, moves and the ranking of plans cover the whole shoot, with the record.
- The first new scene needs time to move from the last recorded scene's place, and from no earlier one.
- A `shot` line is refused, with its number, if its day isn't from 1 to `done`, if its end isn't after
  its start, if it overlaps another or starts before an earlier day's wrap (touching is fine), or if
  its scene was shot after a change in its `before` line or not after one in its `after` line. Of two
  lines that clash, the one with the later day, or else the later start, is named.
- A recorded time past midnight needs its `+1`, so `23:00-01:00` is refused. As on a call sheet, none
  is later than `00:00+2`. A `+1` doesn't excuse a twelve-hour range, such as `9:00-1:00+1`.
- An unshot scene that needs intact something already changed is listed as too late, ahead of any
  other reason. Of several such changes, the first that the file makes is named.
- A scene that, even alone, fits only days that are over is listed as that, ahead of "held back" and
  "needs". One that only the rest or the move after the record keeps out is listed as having no room.
- A day that's over gets one line: its scenes in the order shot, even on a day off, or else "day off"
  or "nothing shot". Everywhere else, recorded scenes count as fitted.
