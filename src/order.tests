import ./packer { Packer, first_draft }
import ./samples { awkward }
import ./schedule { approve }

test "however an order is varied, it has each scene once and packs within the rules" (seed: u32) {
  film = awkward(seed, 12, 4)
  var order = Order.of(film, first_draft(film)), rng = random.new(seed), packer = Packer.new(film)
  for _ in 0..30 {
    order.vary(film, edit rng)
    expect order.days.flat_map(scenes => copy scenes).sorted() == film.scene_ids()
    packer.pack(order)
    _ = approve(film, packer.shots)
  }
}
