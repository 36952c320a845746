# shoot

Orders a film's scenes into shooting days. It fits in as many scenes as it can, and then cuts the
cost of moves and of actors' waiting days. It prints a call sheet for each day, a chart of who works
or waits, the cost, and any scenes that don't fit, with the reason.

    stet build                          # writes tmp/main
    tmp/main examples/last-ferry.txt
    tmp/main examples/last-ferry.txt --effort 10 --seed 2

A film takes a few seconds, and the same file and options give the same plan. `--effort` searches
longer, and `--seed` tries other luck. Give `-` to read standard input. The exit code is 0 if every
scene fits, 1 if some don't, 2 for bad input, and 3 if the output couldn't be written.

## The file

    film The Haircut
      days: 3
      daylight: 07:00-18:00
      move cost: 50

    actor Mara
      rate: 100

    place Flat
    place Pier
      days: 2-3

    scene 1: Long hair in the wind
      place: Pier
      cast: Mara
      length: 2h
      light: day
      before: haircut

    scene 2: Scissors
      place: Flat
      cast: Mara
      length: 1h30m
      makes: haircut

Blocks can come in any order. Indentation and the case of names don't matter, and a line that starts
with `#` is a comment. A line in **bold** is required.

| Block | Line | Meaning | If left out |
|-|-|-|-|
| `film` | **days** | calendar days in the shoot, with any days off (up to 999) | |
| | **daylight** | sunrise to sunset | |
| | **move cost** | the price of each change of place | |
| | off | days with no shooting, such as `6-7` | none |
| | start | the date of day 1, such as `2027-04-12` | no dates |
| | hours | earliest call to latest wrap; `14:00-02:00` runs past midnight | 07:00-23:00 |
| | longest day | from a day's first call to its wrap | 12h |
| | rest | from an actor's wrap to their next day's call | 12h |
| | move time | how long a change of place takes | 1h |
| `actor` | **rate** | the pay for a day, such as `87.50` or `0` | |
| `place` | days | the days that it's lent, such as `1-3, 7` | all |
| | hours | the hours that it's lent | all |
| `scene` | **place** | | |
| | **length** | the time to shoot it, with setting up and any break | |
| | cast | actors, with commas between them | nobody |
| | light | `day`, `night` or `any` | any |
| | makes | the one-way changes that happen in it | none |
| | before | the changes that mustn't have happened yet | none |
| | after | the changes that must have happened | none |

## What's sure

**Checked on every run,** before anything is printed, by a check that's proved to let through only
a plan in which:
- no scene is shot twice;
- a change is shot only after every scene that needs the thing intact, and a scene that needs it
  changed only after the change;
- every actor has the full rest between days;
- each scene has its full length, in its light, in working hours and while its place is lent;
- scenes don't overlap, there's time for each move, and no day is too long.

**Proved** of any such plan:
- The scenes that don't fit are exactly those that aren't shot, each once.
- An actor's paid days are exactly those from their first to their last, and each is rightly counted
  as working or waiting. Their pay is those days times their rate.
- The total is everyone's pay, plus the move cost for each change of place.

**Only tested:** reading the file, turning the plan and its figures into text, the reasons why scenes
don't fit, and that the search finds a valid, good plan. On three-scene films it matches a trial of
every plan. On real ones, a cheaper plan may exist, and "no room was found" doesn't prove that
there's none.
