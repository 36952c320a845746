// Writes films for the tests in this folder, which run the whole command. Each function gives one
// block of the file, and `lines` are any more lines for that block.
import server/scenarios { CommandResult }
import ../main { refusal, run_on }

pub fn film(title: Str, days: Int, lines: Str = "", daylight: Str = "07:00-18:00") -> Text {
  "film {title}\ndays: {days}\ndaylight: {daylight}\nmove cost: 50\n{lines}"
}

pub fn actor(name: Str, rate: Str, lines: Str = "") -> Text {
  "actor {name}\nrate: {rate}\n{lines}"
}

pub fn place(name: Str, lines: Str = "") -> Text { "place {name}\n{lines}" }

pub fn scene(name: Str, at: Str, length: Str, cast: Str = "", lines: Str = "") -> Text {
  "scene {name}\nplace: {at}\nlength: {length}\ncast: {cast}\n{lines}"
}

// A film with one two-hour scene, at a café that has these lines below it.
pub fn cafe(loan: Str, hours: Str = "07:00-23:00", daylight: Str = "07:00-18:00") -> List<Text> {
  [
    film("Cafe", days: 5, lines: "hours: {hours}", daylight: daylight),
    place("Cafe", loan),
    scene("1", "Cafe", "2h"),
  ]
}

pub fn plan(blocks: [Text]) -> CommandResult { run_on(blocks.join("\n")) }

// Expects a film to be refused, with the number of the first line that reads `line`.
pub fn expect_refusal(blocks: [Text], line: Str, message: Str) {
  index = blocks.join("\n").lines().find(line) else panic("the film has this line")
  expect plan(blocks) == refusal("line {index + 1}: {message}")
}
