// A place is used only on the days and in the hours that it's lent, also past midnight.
import server/scenarios
import ./films { cafe, film, place, plan, scene }

with scenarios

test "a place that's lent for a night isn't used on the morning before it" {
  loan = "days: 3\nhours: 18:00-09:00"
  expect plan(cafe(loan)).stdout.contains("DAY 3\n  Call 18:00, wrap 20:00.")
  expect plan(cafe(loan, hours: "07:00-17:00")).stdout.contains("DAY 4\n  Call 07:00, wrap 09:00.")
}

test "a night shoot doesn't use a place on the morning after the day it's lent" {
  result = plan(cafe("days: 3\nhours: 09:00-17:00", hours: "18:00-11:00"))
  expect result.stdout.contains("DAY 2\n  Call 09:00+1, wrap 11:00+1.")
}

test "the small hours at a place belong to the night that they end" {
  open = each("01:00-06:00", "00:00-24:00")
  result = plan(cafe("days: 3\nhours: {open}", hours: "23:00-03:00"))
  expect result.stdout.contains("DAY 2: nothing to shoot\n\nDAY 3\n")
}

test "a place with no days is lent on the night before the shoot too" {
  result = plan(cafe("hours: 18:00-09:00", hours: "07:00-17:00"))
  expect result.stdout.contains("DAY 1\n  Call 07:00")
}

test "a shoot by day waits for the morning after the night that a place is lent" {
  result = plan([
    film("After Hours", days: 4, lines: "hours: 07:00-17:00"),
    place("Office", "days: 3\nhours: 18:00-09:00"),
    scene("1: The safe", "Office", "2h"),
  ])
  expect result.exit_code == 0 and result.stdout == """
    After Hours
    1 of 1 scene in 1 shooting day

    DAY 1: nothing to shoot

    DAY 2: nothing to shoot

    DAY 3: nothing to shoot

    DAY 4
      Call 07:00, wrap 09:00. Daylight 07:00-18:00.

      Time         Scene       Place   Light  Cast
      07:00-09:00  1 The safe  Office  any

    COST
      0 paid days, 0 of them waiting  0.00
      0 moves at 50.00                0.00
      Total                           0.00

    """
}
