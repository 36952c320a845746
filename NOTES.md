# Notes

## Open questions about the spec
None.

## Rules that must always hold
1. Every scene is shot exactly once, or I'm told that it doesn't fit.
2. No change is planned until every scene that needs the thing intact has been shot, and no scene
   that needs it changed is shot too early. No scene is planned that needs intact something that's
   already changed.
3. The crew gets its full rest between one day's wrap and the next call, whoever is in the scenes,
   and every actor gets theirs, however short the crew's is. That holds for every new scene, counting
   from the recorded times too, even if it keeps a scene out. Rest goes by the clock, and exactly
   that long is enough. An actor's rest ends at their own call, so make-up is no part of it.
4. An actor is paid for each day from their first to their last, recorded or planned, and for no
   other. A day off between them is paid as a day of waiting.
5. A day scene is planned wholly in daylight, and a night scene wholly in the dark.
6. Each day that's planned can really be shot: one scene at a time, with time to move, within the
   working hours, and only while we have the place.
7. A slip like `place hours: 14:00-17:00` or `rate: 1.500` never yields a plan, and nor does a range
   of times that may be by the twelve-hour clock, such as `9:00-5:00`.
8. What's been shot stays as I recorded it. It's never moved or shot again, and nothing new lands on
   a day that's over.
9. On every call sheet, each actor's call is exactly their make-up time before their first scene of
   that day.
10. Whichever of README.md's line breaks my file has, I get the same plan, or the same refusal.
11. No coming day is left empty if everything after it could be shot one day sooner, at the same
    times, breaking no rule.

## Other rules
- **Ties.** Plans are ranked over the whole shoot, with the record. Among those with as many scenes and
  the same cost, the one with fewer paid days and moves wins, and then the one that finishes on an
  earlier day.
- **Waiting within a day** isn't ranked, since it isn't paid, so a night scene may be put before dawn,
  ahead of a long wait. Once its scenes and their order are chosen, a day is timed to be as short as
  the later days allow. If timings tie, the earliest wrap wins.
- **"One day sooner"** goes by the calendar. If that would put a scene on a day off, or on a day when
  its place isn't lent, the empty day may stay, even where a longer jump would work.
- **A night past midnight** belongs to the day that it started on, for pay, days off and a place's
  days, until its working hours end, even after sunrise. So with `hours: 18:00-11:00`, a scene at
  09:00+1 may fall on a day off, or on the morning after the last day of a place that has no hours.
  A place's own hours belong to the day on which they open, so `days: 3` with `hours: 18:00-09:00`
  covers the morning of day 4, and not that of day 3. But hours that open between a night shoot's
  midnight and sunrise belong to that night.
- **Make-up** needs no light or place, and any number of actors can have it at once, during other
  scenes or a move. The crew's rest goes by the scenes alone. An actor has one call a day, which may
  even fall on the eve of day 1, and wraps at the end of their last scene. A sheet has the `On set`
  column only if someone on it has make-up.
- **The clocks never change,** and nor does the daylight. For a shoot across the night when the clocks
  go forward, add an hour to each rest.
- **A file is refused,** with a line number, if it has an unknown or repeated name or line, a change
  that no scene makes or that two do, or changes that go in a circle.
- **Prices** are in whole cents, up to 1,000,000,000, with no currency. Lengths are whole minutes, up to
  24h. A file is refused if its cost could pass what can be counted, about 92,000 trillion.
- **A `shot` line is refused,** with its number, if its day isn't from 1 to `done`, if its end isn't after
  its start (as in `23:00-01:00`) or is later than `00:00+2`, if it overlaps another or starts before an
  earlier day's wrap (touching is fine), or if its scene was shot after a change in its `before` line
  or not after one in its `after` line. Of two lines that clash, the one with the later day, or else
  the later start, is named. A `+1` doesn't excuse a twelve-hour range, such as `9:00-1:00+1`.
- **After the record,** the first new scene needs time to move from the last recorded scene's place, and
  from no earlier one.
- **A day that's over** gets one line: its scenes in the order shot, even on a day off, or else "day off"
  or "nothing shot". Everywhere else, recorded scenes count as fitted.
- **A scene that doesn't fit** gets the first of these reasons that applies:
  1. It's too late, since it needs intact something already changed. Of several such changes, the
     first that the file makes is named.
  2. Even alone it fits no day, or only days that are over.
  3. It's "held back", since it makes a change and a scene that needs the thing intact doesn't fit, or
     it "needs" a change that doesn't fit.
  4. No room was found. That includes a scene that only a rest or a move keeps out.
