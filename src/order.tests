import ./arbitrary { with_record }
import ./drafter { first_draft }
import ./gaps
import ./packer { Packer }
import ./samples { each_kind_of_film }
import ./schedule { approve }

test "a varied order has each scene that's left, once, and packs within the rules" (seed: u32) {
  fresh = each_kind_of_film(seed, 12, 4)
  film = each(fresh, with_record(fresh, seed))
  left = if film.record.is_empty() { film.scene_ids() } else { film.scenes_left() }

  // With no day or scene left, the search makes no order.
  if film.calendar.days_left().is_empty() or left.is_empty() { return }
  var order = Order.of(film, first_draft(film)), rng = random.new(seed), packer = Packer.new(film)
  for _ in 0..30 {
    order.vary(film, edit rng)
    expect order.days.flat_map(scenes => copy scenes).sorted() == left
    packer.pack(order)
    _ = approve(film, packer.shots)
    _ = approve(film, gaps.close(film, packer.shots))
  }
}

test "gathering moves the chosen scenes, and leaves no copy behind" {
  var order = Order { days: [[SceneId(0), SceneId(1)], [SceneId(2)], [SceneId(3)]], scene_count: 4 }
  order.gather(1, scene => Int(scene) % 3 == 0)
  expect order.days.map(ids => ids.map(id => Int(id))) == [[1], [2, 0, 3], []]
}
