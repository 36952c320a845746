// Drafts whole plans from nothing, for the search to improve. There are two kinds. Every search
// starts from `first_draft`, which is quick. Only if small steps from there leave scenes out does
// it turn to a Drafter, whose drafts cost far more, and differ each time.
import random { Rng }
import ./film { Day, Film, PlaceId, SceneId, Shot }
import ./packer { Packer }

// Offers the scenes again and again, since adding one can free another that waits for it.
fn add_all_that_fit(edit packer: Packer, scenes: [SceneId]) {
  loop {
    before = packer.shots.size
    for scene in scenes { _ = packer.add(scene) }
    if packer.shots.size == before { return }
  }
}

// Fills each day in turn, a place at a time, with no thought for the actors' pay.
pub fn first_draft(film: Film) -> List<Shot> {
  all = film.scenes_left().sorted_by(id => Int(film.scenes[id].place))

  // A night scene that went in first would use up the day.
  by_day = all.filter(id => film.scenes[id].light != :night)
  var packer = Packer.new(film)
  for day in film.calendar.days_left() {
    packer.start_day(day)
    add_all_that_fit(edit packer, by_day)
    add_all_that_fit(edit packer, all)
  }

  packer.shots
}

// Gives each day to the scenes that can least afford to wait. If a change has to be made by the end
// of a loan, dozens of scenes may have to move ahead of it before any more fit, and the search's
// small steps can't find that.
pub type Drafter {
  film: read Film,
  packer: Packer,
  scenes: List<SceneId>,  // those that could be shot, each ahead of any that it waits for
  chances: SideTable<SceneId, List<Day>>,  // its open days, while what waits for it could follow
  blame: SideTable<SceneId, F64>,  // for missing them all in recent drafts
}

data Offer { scene: SceneId, place: PlaceId, urgency: F64 }

pub fn Drafter.new(film: Film) -> Drafter {
  packer = Packer.new(film)
  days = film.calendar.days_left()
  var chances = SideTable<SceneId, List<Day>>.filled(film.scenes, [])
  for scene in film.scenes_left().filter(id => film.scenes[id].length <= film.longest_day) {
    chances[scene] = days.filter(day => packer.is_open(scene, day))
  }

  story = film.story_order() catch _ { panic("a film whose changes go in a circle is refused") }
  scenes = story.reversed().filter(scene => not chances[scene].is_empty())
  for scene in scenes {
    deadline = chances[scene].last() else panic("each of these scenes keeps a chance")
    for earlier in packer.prerequisites[scene] {
      in_time = chances[earlier].partition_point(day => day <= deadline)

      // There's no hurry for the sake of a scene that's lost anyway.
      if in_time > 0 { chances[earlier].truncate(in_time) }
    }
  }

  Drafter { film, packer, scenes, chances, blame: SideTable<SceneId, F64>.filled(film.scenes, 0.0) }
}

// Each draft hurries the scenes that missed their chances in the last few.
pub fn Drafter.draft(edit self, edit rng: Rng) -> List<Shot> {
  // No one setting suits every film.
  place_bonus = 2.0 * rng.float()
  length_bonus = 0.3 * rng.float() - 0.1

  hurry = @shared_blame()
  for edit blame in @blame.items { blame *= 0.95 }
  @packer.start_afresh()
  for day in @film.calendar.days_left() {
    open = @scenes.filter(scene => not @packer.has_shot(scene) and @packer.is_open(scene, day))
    offers = open.map(id => {
      scene = @film.scenes[id]
      urgency = hurry[id] + @scarcity(id, day) + length_bonus * F64(scene.length).ln()
      Offer { scene: id, place: scene.place, urgency }
    })

    @packer.start_day(day)
    @fill_day(offers, place_bonus)
    @blame_missed(open, day, edit rng)
  }

  @packer.shots
}

// Blames each scene that has just missed its last chance, unless it was waiting for another.
fn Drafter.blame_missed(edit self, offered: [SceneId], today: Day, edit rng: Rng) {
  for scene in offered {
    if @chances[scene].last() == today and @packer.is_ready(scene) { @blame[scene] += rng.float() }
  }
}

// Each scene's own blame, plus the most that any scene which waits for it has.
fn Drafter.shared_blame(self) -> SideTable<SceneId, F64> {
  var total = copy @blame
  for scene in @scenes {
    for earlier in @packer.prerequisites[scene] {
      total[earlier] = max(total[earlier], @blame[earlier] + total[scene])
    }
  }

  total
}

// Rises to 0 as a scene's later chances run out.
fn Drafter.scarcity(self, scene: SceneId, today: Day) -> F64 {
  days = @chances[scene]
  later = days.size - days.partition_point(day => day <= today)
  -F64(later + 1).ln()
}

// Keeps taking the most urgent scene that fits. Those at the day's places get a bonus, since they
// need no move.
fn Drafter.fill_day(edit self, take offers: List<Offer>, place_bonus: F64) {
  var places = List<PlaceId>()
  offers.sort_by(offer => offer.urgency)
  while offers.find_last_where(offer => @packer.is_ready(offer.scene)) is some(at) {
    chosen = offers.remove(at)
    if @packer.insert(chosen.scene) and not places.has(chosen.place) {
      places.push(chosen.place)
      for edit offer in offers {
        if offer.place == chosen.place { offer.urgency += place_bonus }
      }

      offers.sort_by(offer => offer.urgency)
    }
  }
}
