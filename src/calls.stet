// When each actor is needed on a day.
import ./clock { CallTime, Time }
import ./film { ActorId, Day, SceneId }
import ./schedule { Schedule }

pub data Call { actor: ActorId, time: CallTime, on_set: Time, wrap: Time, scenes: List<SceneId> }

// In the order of the file's actors.
pub fn on_day(schedule: Schedule, day: Day) -> List<Call> {
  film = schedule.film
  shots = schedule.shots.filter(shot => shot.day == day)
  var calls = List<Call>()
  for id: ActorId, actor in film.actors {
    own = shots.filter(shot => film.scenes[shot.scene].cast.has(id))
    if own.is_empty() { continue }
    calls.push(Call {
      actor: id,
      time: own[0].start - actor.make_up,
      on_set: own[0].start,
      wrap: own[own.size - 1].end,
      scenes: own.map(shot => shot.scene),
    })
  }

  calls
}
