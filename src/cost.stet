// What a schedule costs: each actor's paid days, and the moves.
import ./film { ActorId, Day, Money }
import ./schedule { Schedule, acts_in, is_move }

pub type Status = free | works | waits

// One actor's part in the shoot. `days` has a status for each day, starting with day 1.
pub data Engagement { days: List<Status>, paid_days: Size, pay: Money }

pub data Bill { cast: List<Engagement>, pay: Money, moves: Size, moving: Money, total: Money }

spec fn works_on(schedule: Schedule, actor: ActorId, day: Int) -> Bool {
  any shot in schedule.shots { acts_in(schedule.film, actor, shot) and shot.day == day }
}

// An actor is owed a day's pay if they have started by that day, and haven't finished before it.
spec fn is_owed(schedule: Schedule, actor: ActorId, day: Int) -> Bool {
  (any shot in schedule.shots { acts_in(schedule.film, actor, shot) and shot.day <= day })
    and (any shot in schedule.shots { acts_in(schedule.film, actor, shot) and shot.day >= day })
}

spec fn is_exact(schedule: Schedule, actor: ActorId, engagement: Engagement) -> Bool {
  engagement.days.size == schedule.film.calendar.days
    and (every index, status in engagement.days {
      (status == :works) == works_on(schedule, actor, index + 1)
        and (status != :free) == is_owed(schedule, actor, index + 1)
    })
    and engagement.paid_days == engagement.days.count(status => status != :free)
    and schedule.film.actors.get(Int(actor)) is some(person)
    and engagement.pay.units == person.rate.units * engagement.paid_days
}

fn status_on(work_days: [Int], day: Int) -> Status {
  if work_days.has(day) { return :works }
  is_between = work_days.any(each => each < day) and work_days.any(each => each > day)
  if is_between { :waits } else { :free }
}

fn engagement(schedule: Schedule, actor: ActorId) -> Engagement {
  claim is_exact(schedule, actor, result)

  film = schedule.film
  shots = schedule.shots.filter(shot => film.scenes[shot.scene].cast.has(actor))
  work_days = shots.map(shot => Int(shot.day))
  days = List.filled_by(film.calendar.days, index => status_on(work_days, index + 1))
  paid_days = days.count(status => status != :free)
  rate: Money = film.actors[actor].rate
  Engagement { days, paid_days, pay: rate * paid_days }
}

fn count_moves(schedule: Schedule) -> Size {
  claim result == range_list(1, schedule.shots.size)
    .count(at => is_move(schedule.film, schedule.shots[at - 1], schedule.shots[at]))

  film = schedule.film
  shots = schedule.shots
  var moves = 0
  for at in 1..shots.size {
    if film.is_move(shots[at - 1].scene, shots[at].scene) { moves += 1 }
  }

  moves
}

pub fn bill(schedule: Schedule) -> Bill {
  claim result.cast.size == schedule.film.actors.size
  claim every index, each in result.cast { is_exact(schedule, ActorId(index), each) }
  claim result.pay == result.cast.sum(each => each.pay)
  claim result.moves == count_moves(schedule)
  claim result.moving.units == schedule.film.move_cost.units * result.moves
  claim result.total == result.pay + result.moving

  film = schedule.film
  cast = List.filled_by(film.actors.size, index => engagement(schedule, ActorId(index)))
  pay = cast.sum(each => each.pay)
  moves = count_moves(schedule)
  move_cost: Money = film.move_cost
  moving = move_cost * moves
  Bill { cast, pay, moves, moving, total: pay + moving }
}

// What an actor would check on a payslip: the days from first to last, times the rate.
pub proof fn pay_spans_first_to_last(
  schedule: Schedule,
  actor: ActorId,
  own: Engagement,
  first: Day,
  last: Day,
) {
  require is_exact(schedule, actor, own)
  require works_on(schedule, actor, first), works_on(schedule, actor, last)
  require every shot in schedule.shots {
    if acts_in(schedule.film, actor, shot) { first <= shot.day <= last }
  }

  claim own.paid_days == last - first + 1
  claim own.pay.units == schedule.film.actors[actor].rate.units * (last - first + 1)

  count_run(own.days, first - 1, last)
}

pub proof fn no_scenes_means_no_pay(schedule: Schedule, actor: ActorId, own: Engagement) {
  require is_exact(schedule, actor, own)
  require every shot in schedule.shots { not acts_in(schedule.film, actor, shot) }
  claim own.pay == 0
}

proof fn count_run(days: [Status], from: Int, to: Int) {
  require 0 <= from <= to <= days.size
  require every index, status in days { (status != :free) == (from <= index < to) }
  claim days.count(status => status != :free) == to - from

  if days.size > 0 {
    rest = days.size - 1
    count_run(days[..rest], min(from, rest), min(to, rest))
  }
}
