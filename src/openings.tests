import ./approval { is_approved }
import ./arbitrary { any_film }
import ./film { Shot }

// One too many would crash the planner, and one too few could leave out a scene that fits.
test "the openings are exactly the times that the rules allow" (seed: u32, day: Day) {
  film = Film { ..any_film(seed, 1, 3), longest_day: clock.minutes_per_day }
  openings = Openings.new(film, film.scenes[0])
  today = Day(day % 3 + 1)
  for start in 0..=2 * clock.minutes_per_day {
    is_open = openings.earliest(today, start) == start
    expect (openings.latest(today, start) == start) == is_open
    end = Time.of(start + film.scenes[0].length)
    shot = end.map(at => Shot { scene: SceneId(0), day: today, start, end: at })
    expect is_open == (shot is some(only) and is_approved(film, [only]))
  }
}
