# shoot

`shoot` is a command for a director who has a few days, borrowed places, and actors who are paid from
their first day to their last. You list your film's scenes in a text file, and it orders them into
shooting days. It respects the daylight, everyone's rest, and changes that can't be undone, such as a
haircut.

It fits in as many scenes as it can, and then cuts the cost of moves and of actors' waiting days. It
prints a call sheet for each day, a chart of who works or waits, the cost, and any scenes that don't
fit, with the reason.

## Planning a film

Run `stet build` in this folder, which writes the command to tmp/main. Then give it a film. In this one,
Mara's long hair has to be shot at the pier before it's cut, and the pier isn't lent until day 2.

```console
$ cat examples/haircut.txt
film The Haircut
  days: 3
  daylight: 07:00-18:00
  move cost: 50

actor Mara
  rate: 100

place Flat
place Pier
  days: 2-3

scene 1: Long hair in the wind
  place: Pier
  cast: Mara
  length: 2h
  light: day
  before: haircut

scene 2: Scissors
  place: Flat
  cast: Mara
  length: 1h30m
  makes: haircut
```

```console
$ tmp/main examples/haircut.txt
The Haircut
2 of 2 scenes in 1 shooting day

DAY 1: nothing to shoot

DAY 2
  Call 07:00, wrap 11:30. Daylight 07:00-18:00.

  Time         Scene                    Place  Light  Cast
  07:00-09:00  1 Long hair in the wind  Pier   day    Mara
  09:00-10:00  (move)                   Flat
  10:00-11:30  2 Scissors               Flat   any    Mara

  Actor  Call   Wrap   Scenes
  Mara   07:00  11:30  1, 2

  ! One-way change in scene 2: haircut. First be sure of the footage for 1.

DAY 3: nothing to shoot

WHO WORKS, WHO WAITS
  Day   1  2  3  Works  Waits  Paid    Rate     Pay
  Mara  .  W  .      1      0     1  100.00  100.00

  W works    - waits, and is paid    . isn't paid

COST
  1 paid day, 0 of them waiting  100.00
  1 move at 50.00                 50.00
  Total                          150.00
```

examples/last-ferry.txt is a film of a real size, with 26 scenes.

Most films take a few seconds, and the same file and options always give the same plan. Add
`--effort 10` to search ten times as long, or `--seed 2` to try other luck. Give `-` in place of a file
to read standard input. The exit code is 0 if every scene fits, 1 if some don't, 2 for bad input, and 3
if the output couldn't be written.

## Writing the file

A file is made of blocks, which can come in any order. Each begins with `film`, `actor`, `place` or
`scene` and a name, and takes the lines in this table. A line in **bold** is required.

| Block | Line | Meaning | If left out |
|-|-|-|-|
| `film` | **days** | calendar days in the shoot, with any days off (up to 999) | |
| | **daylight** | sunrise to sunset | |
| | **move cost** | the price of each change of place, even overnight | |
| | done | how many days are over, from 0 to `days`; they get nothing new | 0 |
| | off | days with no shooting, such as `6-7` | none |
| | start | the date of day 1, such as `2027-04-12` | no dates |
| | hours | the crew's earliest call to its latest wrap; `14:00-02:00` runs past midnight | 07:00-23:00 |
| | longest day | from the start of a day's first scene to its wrap | 12h |
| | rest | from an actor's wrap to their next day's call, which is before any make-up | 12h |
| | crew rest | from a day's wrap to the next call, whoever is in the scenes; `0m` for none | same as `rest` |
| | move time | how long a change of place takes; overnight, it's made within the rest | 1h |
| `actor` | **rate** | the pay for a day, such as `87.50` or `0` | |
| | make-up | how long they're called before their first scene of a day, such as `1h30m`, up to `24h` | 0m |
| `place` | days | the days that it's lent, such as `1-3, 7` | all |
| | hours | the hours that it's lent; `18:00-09:00` lasts into the morning after each day | all |
| `scene` | **place** | | |
| | **length** | the time to shoot it, with setting up and any break | |
| | cast | actors, with commas between them | nobody |
| | light | `day`, `night` or `any` | any |
| | makes | the one-way changes that happen in it | none |
| | before | the changes that mustn't have happened yet | none |
| | after | the changes that must have happened | none |
| | shot | its day, and when it really started and ended, such as `2, 09:00-11:30` | not shot yet |

Indentation doesn't matter, and a line that starts with `#` is a comment. A line ends at LF, CR LF, a
lone CR, a vertical tab, a form feed, U+0085, U+2028 or U+2029, and the line numbers in messages count
them all.

The case of names doesn't matter, but the Turkish dotless i is an exception: `IŞIK` doesn't match
`Işık`, and the file is refused.

Write times by the 24-hour clock, with two digits, as in `09:00-17:00`. A range is refused if both
its hours are from 1 to 12 and at least one has a single digit, such as `9:00-5:00`, `09:00-5:00` or
`6:00-11:00`. Any other is read by the 24-hour clock, such as `7:00-18:30` or `23:00-2:00`. So the
rule can't catch every slip: `11:00-10:00` still means 23 hours.

A dot is always a decimal point. Write fifteen hundred as `1500`: a rate or a move cost with more than
two digits after the dot, such as `1.500`, is refused. A price may have an exponent, so `1.5e3` is 1500.
Lengths have no check on their digits, so beware that `1.30h` is 78 minutes. An hour and a half is
`1h30m` or `1.5h`.

A line that begins with `place` and a name starts a new place. To catch a slip like
`place hours: 14:00-17:00`, a place is refused if its name has a colon and no scene is set there.
`place Flat: kitchen` is fine if a scene uses it, and so is an unused `place Spare`. So the rule can't
catch a slip with no colon: `place days 2-3` still names a place, which takes the lines below it.

### Make-up

With `make-up: 1h30m` below `actor Mara`, the sheet above also says when she's on set:

    Actor  Call   On set  Wrap   Scenes
    Mara   05:30  07:00   11:30  1, 2

Make-up is done away from the set, without the crew, and isn't paid. So it may begin before the working
hours, and the call at the top of the sheet is still the start of the first scene. A call before
midnight is printed like `23:30-1`. It adds no paid day, and may fall on a day off or a day that's over.

Make-up isn't rest. If Mara wraps at 21:00 with 12 hours' rest, she's called no earlier than 09:00, and
is on set from 10:30. So adding make-up can move a scene later or to another day, which may cost more,
or leave no room for it.

## If scenes don't fit

"No room was found" doesn't prove that there's none. The search can still miss a plan, and if the scene
that it misses makes a change, or has to come before one, all that follows the change is left out too.
That's likeliest when the days are nearly full, a short loan hurries a change, or the film has hundreds
of scenes. With thousands, the search skips its costliest way of making room, unless it gets more effort.

So before you cut anything, above all if the plan has an empty day:
1. Try `--effort 10`, and then a few other values of `--seed`.
2. Look at the scenes for which no room was found, since those that are "held back" or "need" a change
   only wait for others. Try another day's loan of their places, or a longer day.

A coming day is never left empty if everything after it could be shot one day sooner, at the same
times. It can stay empty for a loan, a day off, a rest or a long move.

## Once the shoot has begun

To replan, keep every scene in the file. Say in `done` how many days are over, and in `shot` when each
scene was really shot. Those `shot` lines are called the record. Here day 1 was lost to rain, and on
day 2 the long hair ran far into the night, so the new plan lets everyone rest from that wrap.

```console
$ cat examples/haircut-replan.txt
film The Haircut
  days: 3
  daylight: 07:00-18:00
  move cost: 50
  done: 2

actor Mara
  rate: 100

place Flat
place Pier
  days: 2-3

scene 1: Long hair in the wind
  place: Pier
  cast: Mara
  length: 2h
  light: day
  before: haircut
  shot: 2, 15:00-01:00+1

scene 2: Scissors
  place: Flat
  cast: Mara
  length: 1h30m
  makes: haircut
```

```console
$ tmp/main examples/haircut-replan.txt
The Haircut
2 of 2 scenes in 2 shooting days

DAY 1: nothing shot

DAY 2: shot 1

DAY 3
  Call 13:00, wrap 14:30. Daylight 07:00-18:00. Move from Pier before the call.

  Time         Scene       Place  Light  Cast
  13:00-14:30  2 Scissors  Flat   any    Mara

  Actor  Call   Wrap   Scenes
  Mara   13:00  14:30  2

  ! One-way change in scene 2: haircut. First be sure of the footage for 1.

WHO WORKS, WHO WAITS
  Day   1  2  3  Works  Waits  Paid    Rate     Pay
  Mara  .  W  W      2      0     2  100.00  200.00

  W works    - waits, and is paid    . isn't paid

COST
  2 paid days, 0 of them waiting  200.00
  1 move at 50.00                  50.00
  Total                           250.00
```

Write the times as call sheets print them, with `+1` past midnight. The record is taken as fact,
whatever rules it broke, and is refused only if it can't be true, as when two scenes overlap. If a
change was made too soon, the unshot scenes that needed the thing intact are listed as too late. The
chart and the cost cover the whole shoot, so when `done` equals `days`, they're the final bill.

The days that are left are searched afresh. So a replan may cost more than the rest of the old plan, and
may even fit fewer scenes. If it does, try `--effort` or another `--seed`.

## What's proved, and what's only tested

Something that's proved holds for every input, while a test tries only some. `stet prove` checks the
proofs, and `stet test --scripts` runs the tests.

All that's said here of plans is about the film as the program read it. Most of the reading is only
tested, so a line that was misread or missed can still give a wrong plan. A new scene is one that's
still to be shot. A day runs to the end of its working hours, even past midnight, and always has 24
hours. NOTES.md says what that means for days off, for a place's days and for the night when the clocks
change.

### Checked on every run

Before anything is printed, the plan is checked against these rules. The check is proved to accept every
plan that keeps them, to refuse every other, and never to crash or hang. If a plan broke one, the
command would stop with an error and print no plan.
- The plan begins with the record, unchanged, and has nothing else on a day that's over.
- No scene is shot twice, and no two overlap.
- A change is planned only after every scene that needs the thing intact, and no such scene follows a
  recorded change. A scene that needs it changed comes only after the change.
- Before each new day, the crew has its full rest, and every actor has theirs before their make-up
  begins, also counting from the record.
- Each new scene has its full length, in its light, in the working hours of a shooting day and while
  its place is lent.
- There's time to move to each new scene, and no new day is too long from its first scene to its wrap.

### Proved

These hold for any plan that passes that check:
- By the clock, no two scenes overlap, and every scene that needs something intact has wrapped when a
  new scene that changes it starts. No new scene needs intact what a recorded one changed.
- Each recorded scene is there once, on its day and at its times.
- Once a day has wrapped, nothing new is shot until the crew's rest is over. No new scene starts
  within its actors' rest after a recorded one.
- Each actor who works on a day is called once, exactly their make-up time before their first scene,
  and nobody else is called. No call for a new day comes before that actor's rest is over.
- The scenes that don't fit are exactly those that aren't shot, each once.
- An actor's paid days are exactly those from their first to their last, recorded or planned, and
  each is rightly counted as working or waiting. Their pay is those days times their rate, and nothing
  if they have no scene.
- The total is everyone's pay, plus the move cost for each change of place.

These hold for any run of the command:
- No coming day of the plan is empty if the scenes after it, each one day sooner and at the same times,
  would pass the check.
- The search is given `--seed` and `--effort`, and its plan goes through the step that cuts waiting
  within a day.

These hold for any file that's accepted, once it has been split into blocks, lines and names:
- The film has as many scenes as the file has `scene` blocks.
- If a scene `makes` a change, every scene that names it in `before` or `after` is tied to that scene.
- The record has a shot for each `shot` line, and no others. Each is on a day that's over, and ends
  after it starts.
- A place with a colon in its name is named by some scene's `place` line.
- The daylight, the working hours, each place's hours and the recorded times have all passed the test
  for twelve-hour ranges.

### Only tested

- **The rest of reading** is only tested. That covers splitting the file into lines and blocks, the value
  of every line, and the order of the scenes and the record. It also covers that no scene is tied to a
  change that it doesn't name, that good files are accepted, and that bad ones are refused, such as one
  with a misspelled change, `rate: 1.500` or `9:00-5:00`.
- **Planning** is only tested: that the planner's plans pass the check, how they're ranked, what the
  search does with its seed and effort, how waiting within a day is cut, and that the plan is a good
  one. On tiny films the search matches a trial of every plan, and it fits some crowded films whole,
  also in a replan. On other films, even small ones, a plan may exist that fits more scenes, costs less
  or finishes sooner.
- **Printing** is only tested, and so are the wrap time and the scenes beside each actor's call, the
  reasons why scenes don't fit, and the exit codes. test/audit.py checks printed plans against the
  rules, with none of the program's code.

## Finding your way in the code

src/main.stet runs these stages in turn, and each module begins by saying what it's for.
1. breakdown.stet reads the file into a `Film`, which film.stet defines.
2. search.stet looks for the best order of scenes, and packer.stet gives each order its times.
3. tightening.stet takes out the empty days and the waiting.
4. schedule.stet states the rules, and checks the plan against them.
5. report.stet prints it.

A module's tests are beside it. Those in src/end_to_end/ run the whole command, with a file for each
topic, and the scripts in test/ run the built program. After a change to the search, run
`PROGRAM=tmp/main slow/planted.py`, which takes minutes and counts the scenes lost from crowded films.
