# shoot

Orders a film's scenes into shooting days. It fits in as many scenes as it can, and then cuts the
cost of moves and of actors' waiting days. It prints a call sheet for each day, a chart of who works
or waits, the cost, and any scenes that don't fit, with the reason.

    stet build                          # writes tmp/main
    tmp/main examples/last-ferry.txt
    tmp/main examples/last-ferry.txt --effort 10 --seed 2

A film takes a few seconds, and the same file and options give the same plan. `--effort` searches
longer, and `--seed` tries other luck. Give `-` to read standard input. The exit code is 0 if every
scene fits, 1 if some don't, 2 for bad input, and 3 if the output couldn't be written.

## The file

    film The Haircut
      days: 3
      daylight: 07:00-18:00
      move cost: 50

    actor Mara
      rate: 100

    place Flat
    place Pier
      days: 2-3

    scene 1: Long hair in the wind
      place: Pier
      cast: Mara
      length: 2h
      light: day
      before: haircut

    scene 2: Scissors
      place: Flat
      cast: Mara
      length: 1h30m
      makes: haircut

Blocks can come in any order. Indentation and the case of names don't matter, and a line that starts
with `#` is a comment. A line ends at LF, CR LF, a lone CR, a vertical tab, a form feed, U+0085, U+2028
or U+2029, and the line numbers in messages count them all. A line in **bold** is required.

| Block | Line | Meaning | If left out |
|-|-|-|-|
| `film` | **days** | calendar days in the shoot, with any days off (up to 999) | |
| | **daylight** | sunrise to sunset | |
| | **move cost** | the price of each change of place | |
| | done | how many days are over, from 0 to `days`; they get nothing new | 0 |
| | off | days with no shooting, such as `6-7` | none |
| | start | the date of day 1, such as `2027-04-12` | no dates |
| | hours | the crew's earliest call to its latest wrap; `14:00-02:00` runs past midnight | 07:00-23:00 |
| | longest day | from the start of a day's first scene to its wrap | 12h |
| | rest | from an actor's wrap to their next day's call, which is before any make-up | 12h |
| | crew rest | from a day's wrap to the next call, whoever is in the scenes; `0m` for none | same as `rest` |
| | move time | how long a change of place takes; overnight, it's made within the rest | 1h |
| `actor` | **rate** | the pay for a day, such as `87.50` or `0` | |
| | make-up | how long they're called before their first scene of a day, such as `1h30m`, up to `24h` | 0m |
| `place` | days | the days that it's lent, such as `1-3, 7` | all |
| | hours | the hours that it's lent; `18:00-09:00` lasts into the morning after each day | all |
| `scene` | **place** | | |
| | **length** | the time to shoot it, with setting up and any break | |
| | cast | actors, with commas between them | nobody |
| | light | `day`, `night` or `any` | any |
| | makes | the one-way changes that happen in it | none |
| | before | the changes that mustn't have happened yet | none |
| | after | the changes that must have happened | none |
| | shot | its day, and when it really started and ended, such as `2, 09:00-11:30` | not shot yet |

Write times by the 24-hour clock, with two digits, as in `09:00-17:00`. A range is refused if both
its hours are from 1 to 12 and at least one has a single digit, such as `9:00-5:00`, `09:00-5:00` or
`6:00-11:00`. Any other is read by the 24-hour clock, such as `7:00-18:30` or `23:00-2:00`. So the
rule can't catch every slip: `11:00-10:00` still means 23 hours.

A dot is always a decimal point. Write fifteen hundred as `1500`: a rate or a move cost with more than
two digits after the dot, such as `1.500`, is refused. Lengths have no such check, so beware that
`1.30h` is 78 minutes. An hour and a half is `1h30m` or `1.5h`.

A line that begins with `place` and a name starts a new place. To catch a slip like
`place hours: 14:00-17:00`, a place is refused if its name has a colon and no scene is set there.
`place Flat: kitchen` is fine if a scene uses it, and so is an unused `place Spare`. So the rule can't
catch a slip with no colon: `place days 2-3` still names a place, which takes the lines below it.

## If scenes don't fit

"No room was found" doesn't prove that there's none. The search can still miss a plan, and if the scene
that it misses makes a change, or has to come before one, all that follows the change is left out too.
That's likeliest when the days are nearly full, a short loan hurries a change, or the film has hundreds
of scenes. With thousands, the search skips its costliest way of making room, unless it gets more effort.

So before you cut anything, above all if the plan has an empty day:
1. Try `--effort 10`, and then a few other values of `--seed`.
2. Look at the scenes for which no room was found, since those that are "held back" or "need" a change
   only wait for others. Try another day's loan of their places, or a longer day.

slow/planted.py makes 72 crowded films of 9 to 60 days that are known to fit, and with no options each
fits whole. The step that makes room was also tried alone on about 1,000 such films. It missed scenes
in 4, and in one of those it missed 43.

A coming day is never left empty if everything after it could be shot one day sooner, at the same
times. It can stay empty for a loan, a day off, a rest or a long move.

## Make-up

With `make-up: 1h30m` below `actor Mara`, the sheets for her days also say when each actor is on set:

    Actor  Call   On set  Wrap   Scenes
    Mara   05:30  07:00   09:00  1
    Jon    07:00  07:00   09:00  1

Make-up is done away from the set, without the crew, and isn't paid. So it may begin before the working
hours, and the call at the top of the sheet is still the start of the first scene. A call before
midnight is printed like `23:30-1`, and adds no paid day.

Make-up isn't rest. If Mara wraps at 21:00 with 12 hours' rest, she's called no earlier than 09:00, and
is on set from 10:30. So adding make-up can move a scene later or to another day, which may cost more,
or leave no room for it.

## Once the shoot has begun

Keep every scene in the file. Say how many days are over, and when each scene was really shot. Here
day 1 was lost to rain, and on day 2 the long hair ran far into the night:

    film The Haircut
      done: 2
      ...

    scene 1: Long hair in the wind
      shot: 2, 15:00-01:00+1
      ...

The new plan lets everyone rest from that wrap:

    DAY 1: nothing shot

    DAY 2: shot 1

    DAY 3
      Call 13:00, wrap 14:30. Daylight 07:00-18:00. Move from Pier before the call.

Write the times as call sheets print them, with `+1` past midnight. The record is taken as fact,
whatever rules it broke, and is refused only if it can't be true, as when two scenes overlap. If a
change was made too soon, the unshot scenes that needed the thing intact are listed as too late. The
chart and the cost cover the whole shoot, so when `done` equals `days`, they're the final bill.

The days that are left are searched afresh, so a new plan can cost more than the rest of the old one.
If it does, try `--effort` or another `--seed`.

## What's sure

All of this is about the film as the program read it. Most of the reading is only tested, so a line
that was misread or missed can still give a wrong plan. The record means the file's `shot` lines, and a
new scene is one that's still to be shot.

**Checked on every run,** before anything is printed:
- the plan begins with the record, unchanged, and has nothing else on a day that's over;
- no scene is shot twice, and no two overlap;
- a change is planned only after every scene that needs the thing intact, and no such scene follows a
  recorded change. A scene that needs it changed comes only after the change;
- before each new day, the crew has its full rest, and every actor has theirs before their make-up
  begins, also from the record;
- each new scene has its full length, in its light, in the working hours of a shooting day and while
  its place is lent;
- there's time to move to each new scene, and no new day is too long from its first scene to its wrap.

Here a day runs to the end of its working hours, even past midnight, and always has 24 hours. NOTES.md
says what that means for days off, for a place's days and for the night when the clocks change. Make-up
is held only to the actor's rest, so by the clock a call may fall on a day off or a day that's over.

The check is proved to accept every plan that keeps these rules, to refuse every other, and never to
crash or hang. That the planner's plans do keep them is only tested. If one didn't, the command
would stop with an error and print no plan.

**Proved** of any plan that passes:
- By the clock, no two scenes overlap, and every scene that needs something intact has wrapped when a
  new scene that changes it starts. No new scene needs intact what a recorded one changed.
- Each recorded scene is there once, on its day and at its times.
- Once a day has wrapped, nothing new is shot until the crew's rest is over. No new scene starts
  within its actors' rest after a recorded one.
- Each actor who works on a day is called once, exactly their make-up time before their first scene,
  and nobody else is called. No call for a new day comes before that actor's rest is over.
- The scenes that don't fit are exactly those that aren't shot, each once.
- An actor's paid days are exactly those from their first to their last, recorded or planned, and
  each is rightly counted as working or waiting. Their pay is those days times their rate, and nothing
  if they have no scene.
- The total is everyone's pay, plus the move cost for each change of place.

Printing all this is only tested, and so are the wrap time and the list of scenes beside each actor's
call. One of those tests, test/audit.py, checks the printed plans against the rules, with none of the
program's code.

It's **proved** of any plan that's printed that no coming day is empty if the scenes after it, each one
day sooner and at the same times, would pass the check.

**Proved** of any file that's accepted, once it has been split into blocks, lines and names:
- The film has as many scenes as the file has `scene` blocks.
- If a scene `makes` a change, every scene that names it in `before` or `after` is tied to that scene.
  That a misspelled change is refused, and that no tie is made up, is only tested.
- The record has a shot for each `shot` line, and no others. Each is on a day that's over, and ends
  after it starts.
- A place with a colon in its name is named by some scene's `place` line.
- The daylight, the working hours, each place's hours and the recorded times have all passed the test
  for twelve-hour ranges, such as `9:00-5:00`. That it catches the right ranges is only tested.

The rest of reading is only tested: the splitting itself, with its line breaks, the settings, rates,
make-up times, places, scenes' details and recorded days and times, the order of the scenes and the
record, and that good files are accepted and other bad ones refused, such as one with `rate: 1.500`.

It's also proved that the search is given `--seed` and `--effort`, and that its plan goes through the
step that cuts waiting within a day. What those two do is only tested.

**Only tested,** besides: the exit codes, the reasons why scenes don't fit, how plans are ranked, and
that the search finds a good plan. On 60 three-scene films, and on 150 more with some days done, it
matches a trial of every plan, ties included. It fits the three crowded films in test/films whole, and
24 more that are built around a full plan, also in a replan. On other films, even small ones, a plan may
exist that fits more scenes, costs less or finishes sooner.
