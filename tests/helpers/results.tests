// Questions that tests ask of a result.

import arrangement { Extension, Gap, GapReason, Point }
import ./samples { Thing }

pub fn new_objects(grown: Extension<Int>) -> List<Thing> {
  grown.placements.map(each => each.object)
}

pub fn objects_of(grown: Extension<Int>) -> Set<Thing> { Set.of(new_objects(grown)) }

// Returns how many objects each planting has.
pub fn planting_sizes(grown: Extension<Int>) -> List<Int> {
  grown.placements.group_by(each => each.planting).map((_, planting) => planting.size)
}

pub fn is_near(gap: Gap, place: Point, reach: Int) -> Bool {
  center = gap.area.center()
  (center.x - place.x).pow(2) + (center.y - place.y).pow(2) <= reach * reach
}

// Whether a gap's center is within reach of a place. Any reason will do unless one is given.
pub fn has_gap_near(
  grown: Extension<Int>,
  place: Point,
  reach: Int,
  reason: GapReason? = none,
) -> Bool {
  grown.gaps.any(gap => (reason is none or reason == gap.reason) and is_near(gap, place, reach))
}

pub fn is_in_gap(point: Point, grown: Extension<Int>) -> Bool {
  grown.gaps.any(gap => gap.area.has(point))
}
