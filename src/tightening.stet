// The last stage of planning, between the search and `approve`. It keeps the scenes and their
// order, and takes out the waiting: whole days by empty_days.stet, and the gaps within a day by
// gaps.stet.
import ./empty_days { drop_wasted, wastes_no_day }
import ./film { Film, Shot }
import ./gaps

// An early finish matters more than a short day, so the empty days go first. But a later call may
// then free another day, so the two take turns.
pub fn tighten(film: Film, packed: [Shot]) -> List<Shot> {
  claim wastes_no_day(film, result)
  claim gaps.close(film, _) returned result

  var shots = copy packed
  _ = drop_wasted(film, edit shots)
  loop {
    shots = gaps.close(film, shots)
    if not drop_wasted(film, edit shots) { return shots }
  }
}
