# Reviews

## 2027-01-07, of ffb0ec3

### What was tried
All of it was on the built program. It never panicked, and no plan broke a rule for the film as read.
- 1,435 films of 3 to 6 scenes, with odd hours, make-up and records, against a separate trial of every
  plan. All fitted the most scenes, and all but one had the best cost (`--effort 10` found that too).
- 120 nine-day films built from a known plan, with tight loans and three changes. Every scene fitted.
- 600 more random films through test/audit.py's checks, and 138 replans of shoots that went to plan.
- The same film with 9 to 365 days. Up to 5,000 scenes over 999 days, 2,000 one-minute scenes, and a
  chain of 1,000 changes: none took over 6 s.
- Odd prices, lengths, dates, `shot` lines and names; lines that look like headings; CR LF, a byte-order
  mark and UTF-16; a file twice over, a link, a folder, a full disk, and a plan fed back in.

### Bugs

**1. An unknown line that begins with "place" is accepted, and the place is booked when it isn't lent.**

    film T
      days: 3
      daylight: 07:00-18:00
      move cost: 50
    place Cafe
      place hours: 14:00-17:00
    scene 1
      place: Cafe
      length: 2h

- Right answer: exit 2, naming line 6. NOTES.md says that a file with an unknown line is refused, as this
  one is if the line is `opening hours: 14:00-17:00`.
- What it did: exit 0 and no warning, with the scene at the Cafe on day 1 at 07:00-09:00.
- `place days: 2-3` is lost in the same way. So is a correct line below such a line: with
  `place owner: Mrs Kim` and then `days: 3` under `place Cafe`, the Cafe is booked on day 1.

**2. Days are left empty for nothing, so the shoot ends later than it need.** This is minor, since no
money is lost.

    film T
      days: 30
      daylight: 07:00-18:00
      move cost: 50
    actor A
      rate: 100
    actor B
      rate: 100
    actor C
      rate: 100
    place P
    place Q
    place R

Add seven scenes, `scene 1` to `scene 7`, with these lines:

| | 1 | 2 | 3 | 4 | 5 | 6 | 7 |
|-|-|-|-|-|-|-|-|
| place | R | R | R | Q | P | P | R |
| cast | A, B | A, B | B | C | | A | |
| length | 4h | 3h | 8h | 8h | 8h | 6h | 4h |

- Right answer: a plan that starts on day 1 and ends by day 5. Among plans with the same cost, paid days
  and moves, NOTES.md says that the earlier finish wins. All days are alike here, so the printed plan
  could simply be a day earlier. With `days: 5`, the program fits them all for the same 600.00.
- What it did: `DAY 1: nothing to shoot`, and then days 2 to 6.
- README.md allows that the search may miss the best plan, but this is common and plain to see. Among
  20-scene films whose days were all alike, day 1 was empty in 2 of 20 with nine days, and in 11 of 20
  with 30. One 30-scene film fits in 7 days, but given 60 it ran from day 9 to day 29, at the same cost.

### For the owner to decide
README.md or NOTES.md names each of these gaps. Each was seen, and none gives a warning in the plan.
- **A replan can be worse than carrying on.** With the record exactly as planned, 13 of 90 replans cost
  more, by up to 9%. Of 48 replans of crowded films, one also fitted a scene fewer (44 of 50, down from
  45), which README.md's part on replans doesn't mention. Should a replan be able to start from the old plan?
- **A call can be on a day that's over, or a day off.** With `done: 1` or `off: 1`, and `make-up: 8h`,
  day 2's call is `23:00-1`, though the scene could have been later. Should such a call be avoided?
- **Make-up doesn't count towards the longest day.** With `make-up: 5h` and a 12h scene, the actor is
  there from 02:00 to 19:00, though `longest day` is 12h. Should an actor's own day have a limit?
- **A scene that it's too late for holds back other changes for good.** If it has `before: haircut, fire`
  and the haircut was shot, the fire and all that's after it are left out, with days to spare, until she
  edits that line. The last ticket on replans asked for this. Should the plan say how to release it?
- **Twelve-hour times with two digits get through.** A place with `hours: 09:00-05:00` is booked at
  18:00-20:00. Should so long a range get a warning?
- **A night shoot runs into a day off, and past a loan.** With `hours: 18:00-11:00`, `off: 2` and a place
  lent on day 1 alone, a day scene is shot there at 07:00+1. The owner has already chosen to keep this.

## 2027-01-07, a second look, of f66b055

The code is the same as above, so all that was found there is still open, and isn't repeated.

### What was tried
All of it was on the built program, which never panicked.
- About 900 films built from a known plan, of 9 to 30 days and up to 150 scenes, mostly with full days
  and loans around a change. Those that lost scenes are the first gap below.
- The same film on 1, 2 and 4 cores (same plan), the example on six seeds (same cost), and extreme
  values of `--seed` and `--effort`.
- Other kinds of line break, comments at the end of a line, and Persian, Chinese and Turkish names.
- No scenes, every day off, polar daylight, year 0000, and the gaps in NOTES.md that weren't tried above.

### Bugs

**1. A line after a soft return or a lone CR is lost without warning, so a haircut can come too soon.**
This is rare: it takes pasted text or mixed line endings, and an editor that shows them as new lines.
Here `<LS>` stands for the line separator U+2028, which is the only break between those two lines.

    film T
      days: 3
      daylight: 07:00-18:00
      move cost: 50
    place P
      days: 3
    place Q
      days: 1
    scene 1: Long hair<LS>
      before: haircut
      place: P
      length: 2h
    scene 2
      place: Q
      length: 1h
      makes: haircut

- Right answer: exit 2, naming line 9, or else the plan that a plain line break gives, which leaves the
  haircut out and exits 1. SPEC.md says that scenes needing something intact come before the change.
- What it did: exit 0, with the haircut on day 1 and the long hair on day 3. The only trace is that the
  scene's title is printed with `before: haircut` in it.
- After a comment there's no trace at all. Put `# only on Wednesday` under `place P`, ended by a lone CR
  or by U+2028, and then `days: 3`. A scene at P is booked on day 1, with exit 0.

**2. A Turkish name in capitals isn't recognized.** This is minor, since the file is refused plainly.
- Input: `actor Işık`, and a scene with `cast: IŞIK`.
- Right answer: a plan, since README.md says that the case of names doesn't matter.
- What it did: exit 2, with `cast: there's no "actor IŞIK" in the file`.

### For the owner to decide
README.md or NOTES.md names each of these gaps. Each was seen.

**A change and all that's after it can be left out, with days empty, though every scene fits.** This
matters more than the bugs above. README.md says that "no room was found" proves nothing, but not that
a quarter of the film may hang on it. This writes a nine-day film of 90 one-hour scenes:

    awk 'BEGIN {
      print "film T\n days: 9\n daylight: 07:00-18:00\n move cost: 50"
      print "place P1\nplace P2\nplace P3\nplace P4\n days: 4\nplace P5\nplace P6"
      for (n = 1; n <= 90; n++) {
        print "scene " n "\n place: P" (int((n - 1) / 10) % 6 + 1) "\n length: 1h"
        if (n % 2 == 0) print (n < 40 ? " before" : n == 40 ? " makes" : " after") ": haircut"
      }
    }'

- They all fit in the file's own order, ten a day, with one place a day and two hours to spare.
- The program fits 64 of 90 and leaves days 8 and 9 empty. Of the haircut it says "no room was found for
  its 1h". It's the same with `--effort 10`, and with 8 of the seeds from 1 to 10.
- It fits all 90 with `--seed 3`, with `--effort 50`, or if each place is lent on fewer days (just those
  of that plan). The printed plan doesn't suggest trying another seed or more effort.
- It's rare in nine-day films of up to 60 scenes, and grows with size. Of 12 nine-day films of about 95
  scenes and four changes, 2 lost scenes. Of 12 thirty-day films of about 140 scenes and ten-hour days,
  11 did: up to 56 of 150, with 4 to 11 days empty.
- Should the search do better here, or should the plan at least say to try again?

None of these smaller ones gives a warning either:
- **A dot in a price or a length is always a decimal point.** `rate: 1.500` pays 1.50 a day, and
  `length: 1.30h` books 78 minutes. Should a price with three digits after the dot be refused?
- **A night scene before dawn can mean hours of waiting.** With `hours: 05:00-23:00`, give one actor an
  hour by day and an hour by night at P, and an hour at Q, which is lent 14:00-17:00. They were called at
  06:00 and waited from 07:00 to 12:00, where 15:00-19:00 costs the same. The owner has chosen to keep this.
- **The night when the clocks go forward is an hour short of rest.** With `start: 2027-03-27` and two
  12h scenes, the wrap is at 19:00 and the call at 07:00, which is 11 hours in most of Europe. The owner
  has chosen to keep this too.
