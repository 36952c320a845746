// Puts together all that's printed.
import ./call_sheets
import ./chart
import ./cost
import ./left_out
import ./schedule { Schedule }

fn summary(schedule: Schedule) -> Text {
  film = schedule.film
  days = Set.of(schedule.shots.map(shot => Int(shot.day))).size
  scenes = film.scenes.size.with_noun("scene", "scenes")
  "{film.title}\n{schedule.shots.size} of {scenes} in {days.with_noun("shooting day", "shooting days")}\n"
}

pub fn whole(schedule: Schedule) -> Text {
  film = schedule.film
  bill = cost.bill(schedule)
  var sections: List<Text> = [summary(schedule), call_sheets.all_days(schedule)]
  if not film.actors.is_empty() { sections.push(chart.who_works(film, bill)) }
  sections.push(chart.totals(film, bill))
  if not schedule.left_out().is_empty() { sections.push(left_out.list(schedule)) }
  sections.join("\n")
}
