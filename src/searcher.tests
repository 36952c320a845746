import ./samples { haircut, shot }

test "a scene that's left out is offered the empty days" {
  film = haircut()

  // Here the night scene is wanted before the haircut, so it's passed over.
  order = Order.of(film, [
    shot(3, 1, "18:00-21:00"),
    shot(1, 2, "07:00-09:00"),
    shot(2, 2, "10:00-11:00"),
  ])
  var packer = Packer.new(film)
  packer.pack(order)
  best = Found { score: score.of(film, packer.shots), order }
  expect best.score.left_out == 1
  var searcher = Searcher.new(film, random.new(1), best)
  searcher.top_up()
  expect searcher.best.score.left_out == 0
}
