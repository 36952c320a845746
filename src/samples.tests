// Films and shots for the other modules' tests.
import ./breakdown
import ./clock
import ./film { Day, Film, SceneId }
import ./schedule { Shot }

pub const haircut_text = """
  film The Haircut
    days: 5
    off: 3
    start: 2027-03-01
    hours: 06:00-02:00
    daylight: 07:00-18:00
    move cost: 50
  actor Mara
    rate: 100
  actor Jon
    rate: 62.50
  place Flat
  place Pier
    days: 1-4
    hours: 06:00-23:00
  scene 1: Long hair
    place: Pier
    cast: Mara
    length: 2h
    light: day
    before: haircut
  scene 2: Scissors
    place: Flat
    cast: Mara, Jon
    length: 1h
    makes: haircut
  scene 3: Short hair
    place: Flat
    cast: Mara
    length: 3h
    light: night
    after: haircut
  scene 4: Jon alone
    place: Pier
    cast: Jon
    length: 1h
  """

pub fn haircut() -> Film { breakdown.read_film(haircut_text) }

// A shot of the scene with this number, counting from 1, at times such as "07:00-09:00".
pub fn shot(number: Int, day: Day, times: Str) -> Shot {
  window = clock.parse_window(times) else panic("a test gives valid times")
  Shot { scene: SceneId(number - 1), day, start: window.from, end: window.end() }
}
