// Sizes the search, so that any film takes a few seconds. A step is one order that's packed and
// scored. The work is counted and never timed, so the plan is the same on every machine.
import ./film { Film }

// A small film gets this many steps for each pair of scenes that might trade places.
const steps_per_pair = 500

// A large one gets as many as fit in this much work, which takes a few seconds. One unit is about
// the work of looking at a day, an actor or a name in a cast.
const max_work = 200_000_000

// A scene has to be placed and scored, but timing it again is far quicker.
const work_per_scene = 3
const retimings_per_unit = 5

// Roughly the work of packing and scoring one order.
fn work_per_step(film: Film) -> Int {
  scenes = film.scenes.size
  appearances = film.scenes.sum(scene => Int(scene.cast.size))
  waits = film.changes.sum(change => change.before.size + change.after.size)

  // Each scene that's offered to a full day makes the packer time that day again. However many days
  // there are, short scenes crowd into a few, since that saves pay.
  left = film.scenes_left()
  even_share = left.size / max(film.calendar.days_left().size, 1)
  crowds = left.sum(id => (film.longest_day / film.scenes[id].length).clamp(even_share, left.size))
  retiming = crowds / retimings_per_unit
  film.calendar.days + film.actors.size + work_per_scene * scenes + appearances + waits + retiming
}

// The steps for `--effort 1`.
pub fn usual_steps(film: Film) -> Int {
  scenes = film.scenes_left().size
  min(steps_per_pair * scenes * scenes, max_work / work_per_step(film))
}
