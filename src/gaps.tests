import ./arbitrary { any_film }
import ./packer { first_draft }
import ./samples { awkward, haircut, shot }
import ./schedule { approve }

test "a day's scenes close up toward its night scene, but stay in their light" {
  expect close(haircut(), [
    shot(1, 1, "11:00-13:00"),
    shot(2, 1, "14:00-15:00"),
    shot(3, 1, "20:00-23:00"),
  ]) == [shot(1, 1, "16:00-18:00"), shot(2, 1, "19:00-20:00"), shot(3, 1, "20:00-23:00")]
}

test "a gap stays open if closing it would cut into someone's rest" {
  expect close(haircut(), [
    shot(2, 1, "14:00-15:00"),
    shot(3, 1, "22:00-01:00"),
    shot(4, 2, "06:00-07:00"),
  ])[0] == shot(2, 1, "17:00-18:00")
}

test "closing gaps keeps the rules and the days, and no call gets earlier" (seed: u32, scenes: u8) {
  film = each(awkward(seed, scenes % 25, 5), any_film(seed, scenes % 25, 5))
  draft = first_draft(film)
  closed = approve(film, close(film, draft)).shots
  expect closed.map(shot => (shot.scene, shot.day)) == draft.map(shot => (shot.scene, shot.day))
  for at, moved in closed { expect moved.start >= draft[at].start }
}

fn is_approved(film: Film, shots: [Shot]) -> Bool {
  _ = approve(film, copy shots) catch _ { return false }
  true
}

test "each day wraps when it did, and no earlier scene could be any later" (seed: u32) {
  film = any_film(seed, 10, 3)
  draft = first_draft(film)
  closed = close(film, draft)
  for at, moved in closed {
    if closed.get(at + 1)?.day != moved.day {
      expect moved == draft[at]
      continue
    }

    var delayed = copy closed
    for delay in 1..=closed[at + 1].start - moved.end {
      delayed[at] = Shot { ..moved, start: moved.start + delay, end: moved.end + delay }
      expect not is_approved(film, delayed)
    }
  }
}
