# Reviews

## 2027-01-07, of ffb0ec3

### What was tried
All of it was on the built program. It never panicked, and no plan broke a rule for the film as read.
- 1,435 films of 3 to 6 scenes, with odd hours, make-up and records, against a separate trial of every
  plan. All fitted the most scenes, and all but one had the best cost (`--effort 10` found that too).
- 120 nine-day films built from a known plan, with tight loans and three changes. Every scene fitted.
- 600 more random films through test/audit.py's checks, and 138 replans of shoots that went to plan.
- The same film with 9 to 365 days. Up to 5,000 scenes over 999 days, 2,000 one-minute scenes, and a
  chain of 1,000 changes: none took over 6 s.
- Odd prices, lengths, dates, `shot` lines and names; lines that look like headings; CR LF, a byte-order
  mark and UTF-16; a file twice over, a link, a folder, a full disk, and a plan fed back in.

### Bugs

**1. An unknown line that begins with "place" is accepted, and the place is booked when it isn't lent.**

    film T
      days: 3
      daylight: 07:00-18:00
      move cost: 50
    place Cafe
      place hours: 14:00-17:00
    scene 1
      place: Cafe
      length: 2h

- Right answer: exit 2, naming line 6. NOTES.md says that a file with an unknown line is refused, as this
  one is if the line is `opening hours: 14:00-17:00`.
- What it did: exit 0 and no warning, with the scene at the Cafe on day 1 at 07:00-09:00.
- `place days: 2-3` is lost in the same way. So is a correct line below such a line: with
  `place owner: Mrs Kim` and then `days: 3` under `place Cafe`, the Cafe is booked on day 1.

**2. Days are left empty for nothing, so the shoot ends later than it need.** This is minor, since no
money is lost.

    film T
      days: 30
      daylight: 07:00-18:00
      move cost: 50
    actor A
      rate: 100
    actor B
      rate: 100
    actor C
      rate: 100
    place P
    place Q
    place R

Add seven scenes, `scene 1` to `scene 7`, with these lines:

| | 1 | 2 | 3 | 4 | 5 | 6 | 7 |
|-|-|-|-|-|-|-|-|
| place | R | R | R | Q | P | P | R |
| cast | A, B | A, B | B | C | | A | |
| length | 4h | 3h | 8h | 8h | 8h | 6h | 4h |

- Right answer: a plan that starts on day 1 and ends by day 5. Among plans with the same cost, paid days
  and moves, NOTES.md says that the earlier finish wins. All days are alike here, so the printed plan
  could simply be a day earlier. With `days: 5`, the program fits them all for the same 600.00.
- What it did: `DAY 1: nothing to shoot`, and then days 2 to 6.
- README.md allows that the search may miss the best plan, but this is common and plain to see. Among
  20-scene films whose days were all alike, day 1 was empty in 2 of 20 with nine days, and in 11 of 20
  with 30. One 30-scene film fits in 7 days, but given 60 it ran from day 9 to day 29, at the same cost.

### For the owner to decide
README.md or NOTES.md names each of these gaps. Each was seen, and none gives a warning in the plan.
- **A replan can be worse than carrying on.** With the record exactly as planned, 13 of 90 replans cost
  more, by up to 9%. Of 48 replans of crowded films, one also fitted a scene fewer (44 of 50, down from
  45), which README.md's part on replans doesn't mention. Should a replan be able to start from the old plan?
- **A call can be on a day that's over, or a day off.** With `done: 1` or `off: 1`, and `make-up: 8h`,
  day 2's call is `23:00-1`, though the scene could have been later. Should such a call be avoided?
- **Make-up doesn't count towards the longest day.** With `make-up: 5h` and a 12h scene, the actor is
  there from 02:00 to 19:00, though `longest day` is 12h. Should an actor's own day have a limit?
- **A scene that it's too late for holds back other changes for good.** If it has `before: haircut, fire`
  and the haircut was shot, the fire and all that's after it are left out, with days to spare, until she
  edits that line. The last ticket on replans asked for this. Should the plan say how to release it?
- **Twelve-hour times with two digits get through.** A place with `hours: 09:00-05:00` is booked at
  18:00-20:00. Should so long a range get a warning?
- **A night shoot runs into a day off, and past a loan.** With `hours: 18:00-11:00`, `off: 2` and a place
  lent on day 1 alone, a day scene is shot there at 07:00+1. The owner has already chosen to keep this.
