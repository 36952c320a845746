// The chart of who works or waits each day, and the cost below it.
import unicode { Align }
import ./cost { Bill, Status }
import ./film { Film, Money }
import ./layout

table mark(status: Status) -> Str {
  :works => "W"
  :waits => "-"
  :free  => "."
}

fn money_text(amount: Money) -> Text { amount.text().with_commas() }

// Names on the left, and numbers on the right.
fn figures(rows: [List<Text>]) -> Text {
  layout.columns(rows, List.filled_by(rows[0].size, at => if at == 0 {
    Align.left
  } else {
    Align.right
  }))
}

pub fn who_works(film: Film, bill: Bill) -> Text {
  var header: List<Text> = ["Day"]
  for day in 1..=film.calendar.days { header.push("{day}") }
  header.append(["Works", "Waits", "Paid", "Rate", "Pay"])

  var rows: List<List<Text>> = [header]
  for index, actor in film.actors {
    engagement = bill.cast[index]
    var row: List<Text> = [actor.name]
    for status in engagement.days { row.push(mark(status)) }
    row.append([
      "{engagement.days.count(status => status == :works)}",
      "{engagement.days.count(status => status == :waits)}",
      "{engagement.paid_days}",
      money_text(actor.rate),
      money_text(engagement.pay),
    ])
    rows.push(row)
  }

  "WHO WORKS, WHO WAITS\n{figures(rows)}\n  W works    - waits, and is paid    . isn't paid\n"
}

pub fn totals(film: Film, bill: Bill) -> Text {
  paid_days = bill.cast.sum(each => Int(each.paid_days))
  waiting = bill.cast.sum(each => each.days.count(status => status == :waits))
  rows: List<List<Text>> = [
    [
      "{paid_days.with_noun("paid day", "paid days")}, {waiting} of them waiting",
      money_text(bill.pay),
    ],
    [
      "{bill.moves.with_noun("move", "moves")} at {money_text(film.move_cost)}",
      money_text(bill.moving),
    ],
    ["Total", money_text(bill.total)],
  ]
  "COST\n{figures(rows)}"
}
