import ./samples { begun, haircut, shot, with_make_up }
import ./schedule { approve }

test "each day has a sheet, with its moves, calls and one-way changes" {
  shots: List<Shot> = [
    shot(1, 1, "16:00-18:00"),
    shot(2, 1, "19:00-20:00"),
    shot(3, 1, "22:00-01:00+1"),
    shot(4, 4, "09:00-10:00"),
  ]
  expect all_days(approve(haircut(), shots)) == """
    DAY 1, Mon 1 Mar 2027
      Call 16:00, wrap 01:00+1. Daylight 07:00-18:00.

      Time           Scene         Place  Light  Cast
      16:00-18:00    1 Long hair   Pier   day    Mara
      18:00-19:00    (move)        Flat
      19:00-20:00    2 Scissors    Flat   any    Mara, Jon
      22:00-01:00+1  3 Short hair  Flat   night  Mara

      Actor  Call   Wrap     Scenes
      Mara   16:00  01:00+1  1, 2, 3
      Jon    19:00  20:00    2

      ! One-way change in scene 2: haircut. First be sure of the footage for 1.

    DAY 2, Tue 2 Mar 2027: nothing to shoot

    DAY 3, Wed 3 Mar 2027: day off

    DAY 4, Thu 4 Mar 2027
      Call 09:00, wrap 10:00. Daylight 07:00-18:00. Move from Flat before the call.

      Time         Scene        Place  Light  Cast
      09:00-10:00  4 Jon alone  Pier   any    Jon

      Actor  Call   Wrap   Scenes
      Jon    09:00  10:00  4

    DAY 5, Fri 5 Mar 2027: nothing to shoot

    """
}

expect heading(Calendar { ..haircut().calendar, first_date: none }, 2) == "DAY 2"

test "a day that's over with no scenes says so, unless it was a day off" {
  var film = haircut()
  film.calendar.done = 4
  expect all_days(approve(film, [])) == """
    DAY 1, Mon 1 Mar 2027: nothing shot

    DAY 2, Tue 2 Mar 2027: nothing shot

    DAY 3, Wed 3 Mar 2027: day off

    DAY 4, Thu 4 Mar 2027: nothing shot

    DAY 5, Fri 5 Mar 2027: nothing to shoot

    """
}

test "a day that's over lists its scenes in the order shot, even on a day off" {
  film = begun(3, [shot(4, 3, "07:00-08:00"), shot(1, 3, "08:00-09:00")])
  schedule = approve(film, film.record + [shot(2, 4, "07:00-08:00")])
  expect call_sheet(schedule, 3) == "DAY 3, Wed 3 Mar 2027: shot 4, 1\n"
  expect call_sheet(schedule, 4).contains(" Move from Pier before the call.\n")
}

test "make-up brings an actor's call forward, once a day, and nothing else on the sheet" {
  shots = [shot(1, 1, "16:00-18:00"), shot(2, 1, "19:00-20:00"), shot(3, 1, "22:00-01:00+1")]
  plain = approve(haircut(), shots)
  calls_table = """

      Actor  Call   On set  Wrap     Scenes
      Mara   14:30  16:00   01:00+1  1, 2, 3
      Jon    19:00  19:00   20:00    2

    """
  expect all_days(approve(with_make_up(haircut(), mara: 90), shots))
    == all_days(plain).replace(cast_calls(plain, 1), calls_table)
}

test "a day has no column for the make-up of someone who isn't called" {
  schedule = approve(with_make_up(haircut(), mara: 90), [shot(4, 1, "09:00-10:00")])
  expect cast_calls(schedule, 1) == "\n  Actor  Call   Wrap   Scenes\n  Jon    09:00  10:00  4\n"
}

test "make-up may cross either midnight" {
  late = shot(2, 1, "00:30+1-01:30+1")
  film = with_make_up(haircut(), mara: 24 * 60, jon: 45)
  expect cast_calls(approve(film, [shot(1, 1, "16:00-18:00"), late]), 1) == """

      Actor  Call     On set   Wrap     Scenes
      Mara   16:00-1  16:00    01:30+1  1, 2
      Jon    23:45    00:30+1  01:30+1  2

    """
}
