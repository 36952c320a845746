// When each actor is needed on a day.
import ./clock { CallTime, Time }
import ./film { ActorId, Day, SceneId, Shot }
import ./schedule { Schedule, acts_in }

pub data Call { actor: ActorId, time: CallTime, on_set: Time, wrap: Time, scenes: List<SceneId> }

// The call is the actor's make-up time before the earliest of their scenes that day.
spec fn is_exact(schedule: Schedule, day: Day, call: Call) -> Bool {
  film = schedule.film
  film.actors.get(Int(call.actor)) is some(actor)
    and call.time + actor.make_up == call.on_set
    and (any shot in schedule.shots {
      shot.day == day and acts_in(film, call.actor, shot) and shot.start == call.on_set
    })
    and every shot in schedule.shots {
      if shot.day == day and acts_in(film, call.actor, shot) { call.on_set <= shot.start }
    }
}

// In the order of the file's actors.
pub fn on_day(schedule: Schedule, day: Day) -> List<Call> {
  claim every call in result { is_exact(schedule, day, call) }

  // Everyone who works that day is called, and only once.
  claim every id: ActorId, _ in schedule.film.actors {
    if any shot in schedule.shots { shot.day == day and acts_in(schedule.film, id, shot) } {
      any call in result { call.actor == id }
    }
  }

  claim every i in 1..result.size { result[i - 1].actor < result[i].actor }

  film = schedule.film
  shots = schedule.shots.filter(shot => shot.day == day)
  var calls = List<Call>()
  for id: ActorId, actor in film.actors {
    own = shots.filter(shot => film.scenes[shot.scene].cast.has(id))
    if own.is_empty() { continue }
    calls.push(Call {
      actor: id,
      time: own[0].start - actor.make_up,
      on_set: own[0].start,
      wrap: own[own.size - 1].end,
      scenes: own.map(shot => shot.scene),
    })
  }

  calls
}

// However long their make-up, nobody is called until they've rested from every earlier day's work.
pub proof fn no_call_cuts_into_rest(schedule: Schedule, day: Day, call: Call, earlier: Shot) {
  require day > schedule.film.calendar.done, is_exact(schedule, day, call)
  require schedule.shots.has(earlier),
    earlier.day < day,
    acts_in(schedule.film, call.actor, earlier)
  claim 24 * 60 * (day - earlier.day) + call.time - earlier.end >= schedule.film.rest
}
