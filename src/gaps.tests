import ./packer { first_draft }
import ./samples { awkward, haircut, shot }
import ./schedule { approve }

test "a day's scenes close up toward its night scene, but stay in their light" {
  expect close(haircut(), [
    shot(1, 1, "11:00-13:00"),
    shot(2, 1, "14:00-15:00"),
    shot(3, 1, "20:00-23:00"),
  ]) == [shot(1, 1, "16:00-18:00"), shot(2, 1, "19:00-20:00"), shot(3, 1, "20:00-23:00")]
}

test "a gap stays open if closing it would cut into someone's rest" {
  expect close(haircut(), [
    shot(2, 1, "14:00-15:00"),
    shot(3, 1, "22:00-01:00"),
    shot(4, 2, "06:00-07:00"),
  ])[0] == shot(2, 1, "17:00-18:00")
}

test "closing gaps keeps the rules and the days, and no call gets earlier" (seed: u32, scenes: u8) {
  film = awkward(seed, scenes % 25, 5)
  draft = first_draft(film)
  closed = approve(film, close(film, draft)).shots
  expect closed.map(shot => (shot.scene, shot.day)) == draft.map(shot => (shot.scene, shot.day))
  for at, moved in closed { expect moved.start >= draft[at].start }
}
