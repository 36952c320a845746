import ./arbitrary { any_film }
import ./film { Shot }
import ./schedule { approve }

// Whether the rules allow the film's only scene to start then.
fn is_allowed(film: Film, day: Day, start: Time) -> Bool {
  end = Time.of(start + film.scenes[0].length) else return false
  _ = approve(film, [Shot { scene: SceneId(0), day, start, end }]) catch _ { return false }
  true
}

// One too many would crash the planner, and one too few could leave out a scene that fits.
test "the openings are exactly the times that the rules allow" (seed: u32, day: Day) {
  film = Film { ..any_film(seed, 1, 3), longest_day: clock.minutes_per_day }
  openings = Openings.new(film, film.scenes[0])
  today = Day(day % 3 + 1)
  for start in 0..=2 * clock.minutes_per_day {
    is_open = openings.earliest(today, start) == start
    expect (openings.latest(today, start) == start) == is_open
    expect is_open == is_allowed(film, today, start)
  }
}
