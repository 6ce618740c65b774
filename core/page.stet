// Records what's added and what's left empty. The search only proposes, and the rules are kept
// here.

import ./canvas { Canvas }
import ./containment { is_in_polygon }
import ./fence { clears_outline, is_beyond }
import ./geometry { Point, Polygon, Rectangle, max_coordinate }
import ./matching { Image, Match }
import ./object { Disc, Radius }
import ./pattern { Pattern, Pitch }
import ./region { Region }
import ./spacing { Spacing, keeps_spacing }
import ./spots { Spot }

// A spot that was left empty, or for an edge or a budget gap, perhaps just part of one.
//
// If every match there was over the limit, `best_error` is the lowest of their errors. It's none if
// one was good enough, or the sample couldn't be laid over it at all, and for an edge or a budget
// gap.
pub data Gap { area: Rectangle, best_error: F64?, reason: GapReason }

// Either nothing in the sample was like the spot's surroundings, or what belongs there had no room,
// or it or a member of its clump doesn't fit within the margin, or the budget ran out before it was
// planted.
pub type GapReason = no_match | no_room | edge | budget

pub type Margin = Int where 0 <= it <= max_coordinate
pub type Budget = Int where it >= 0

// A copy of `sample[source]`, and the error of the match that it came from, if that was measured.
pub data Addition { source: Size, disc: Disc, error: F64?, planting: Size }

// What the caller asked for. `existing` is everything that's on the page, including the sample.
pub data Request {
  sample: List<Disc>,
  existing: List<Disc>,
  region: Region,
  max_error: F64,
  margin: Margin? = none,
  budget: Budget? = none,
}

pub type Page {
  pub readonly request: Request,
  pub readonly additions: List<Addition>,
  pub readonly gaps: List<Gap>,
  // Whether the budget has held an object back. Just reaching it isn't enough, since there may be
  // nothing more to add.
  pub readonly has_run_out: Bool = false,
  internal readonly canvas: Canvas,
  internal readonly outline: Polygon,
  internal readonly pitch: Pitch,
  clump_of: List<Size>,
  planting_count: Size = 0,
  occupied_spots: Set<Spot>,
  gap_spots: Set<Spot>,
  // The spots whose match was good enough but lacked room or didn't fit, and that are yet to be
  // reported. A clump from another spot may still reach into one, which it couldn't if that were a
  // gap already.
  pub readonly pending_gaps: Map<Spot, GapReason> = Map(),
  // The spots that were given a match within the allowed error, and all that it had to add.
  matched_spots: ProofOnly<List<Spot>> = proof_only([]),
}
  claim every addition in @additions { @request.accepts(addition) }
  claim @request.is_spaced(@additions)
  claim every gap in @gaps { gap.exceeds(@request.max_error) }
  claim every gap in @gaps { @request.explains(gap.reason, gap.best_error) }
  claim every _, reason in @pending_gaps {
    @request.explains(reason, none) and reason is not :budget
  }
  claim if @request.budget is some(budget) { @additions.size <= budget }
  claim if @has_run_out {
    @request.budget is some(budget) and (@request.margin is not none or @additions.size == budget)
  }
  claim every gap in @gaps {
    if gap.reason is :budget { @has_run_out and gap.best_error is none }
  }
  claim every gap in @gaps {
    every addition in @additions { not gap.area.has(addition.disc.position) }
  }
  claim every corner in @outline.corners {
    any disc in @request.sample { disc.position == corner }
  }

  // The rest tie the indexes to the lists.
  claim @canvas.discs == @request.existing + @additions.map(addition => addition.disc)
  claim every a: Disc {
    every b: Disc {
      if @canvas.spacing.allows(a, b) { keeps_spacing(@request.sample, a, b) }
    }
  }
  claim every addition in @additions {
    @occupied_spots.has(Spot.at(addition.disc.position, @pitch))
  }
  claim every spot in @occupied_spots {
    any addition in @additions { Spot.at(addition.disc.position, @pitch) == spot }
  }
  claim every gap in @gaps {
    every point: Point {
      if gap.area.has(point) { @gap_spots.has(Spot.at(point, @pitch)) }
    }
  }

// Whether a point is in a gap, in a spot that was matched, is yet to be reported or has a new
// object, or among the sample's own objects.
pub spec fn Page.accounts_for(self, point: Point) -> Bool {
  opaque

  (any gap in @gaps { gap.area.has(point) })
    or @matched_spots.has(Spot.at(point, @pitch))
    or @pending_gaps.has(Spot.at(point, @pitch))
    or (any addition in @additions {
      Spot.at(addition.disc.position, @pitch) == Spot.at(point, @pitch)
    })
    or is_in_polygon(point, @outline.corners)
}

internal spec fn Page.is_done(self, spot: Spot) -> Bool {
  every point: Point {
    if Spot.at(point, @pitch) == spot { @accounts_for(point) }
  }
}

// Whether this is the same page, with nothing that was accounted for forgotten.
internal spec fn Page.follows(self, earlier: Page) -> Bool {
  identical(@request, earlier.request)
    and @pitch == earlier.pitch
    and @outline == earlier.outline
    and every point: Point {
      if earlier.accounts_for(point) { @accounts_for(point) }
    }
}

pub spec fn Gap.exceeds(self, max_error: F64) -> Bool {
  @best_error is not some(error) or error > max_error
}

pub spec fn Request.accepts(self, addition: Addition) -> Bool {
  addition.source < @sample.size
    and addition.disc.kind == @sample[addition.source].kind
    and addition.disc.radius == @sample[addition.source].radius
    and @region.contains(addition.disc.position)
    and (@margin is not some(margin)
      or @region.contains_disc(addition.disc.position, addition.disc.radius + margin))
    and is_beyond(addition.disc.position, @sample)
    and (addition.error is not some(error) or error <= @max_error)
}

// Only a margin makes an edge gap, and that reports no error.
pub spec fn Request.explains(self, reason: GapReason, best_error: F64?) -> Bool {
  reason is not :edge or @margin is not none and best_error is none
}

// Whether the region takes a disc. With no margin, it takes any whose center it has.
internal fn Request.fits(self, disc: Disc) -> Bool {
  margin = @margin else return @region.has(disc.position)
  @region.has_disc(disc.position, disc.radius + margin)
}

pub spec fn Request.is_spaced(self, additions: [Addition]) -> Bool {
  every i, addition in additions {
    (every other in @existing { keeps_spacing(@sample, addition.disc, other) })
      and every j in 0..i { keeps_spacing(@sample, addition.disc, additions[j].disc) }
  }
}

internal fn Page.new(take request: Request, pattern: Pattern) -> Page {
  proved require pattern.is_outlined_by(request.sample)

  canvas = Canvas(Spacing.of(request.sample), request.existing, cell_side(pattern))
  Page {
    request,
    additions: [],
    gaps: [],
    canvas,
    outline: pattern.outline,
    pitch: pattern.pitch,
    clump_of: pattern.clump_of,
    occupied_spots: Set(),
    gap_spots: Set(),
  }
}

// Most searches of the canvas are for a spot's surroundings, and no sample object is oversized.
fn cell_side(pattern: Pattern) -> Radius {
  var side = min(pattern.reach, max_coordinate)
  for disc in pattern.discs { side = max(side, disc.radius) }
  side
}

// Nothing is added in a gap, or among the sample's own objects.
internal fn Page.has_room(self, disc: Disc) -> Bool {
  not @gap_spots.has(Spot.at(disc.position, @pitch))
    and clears_outline(disc.position, @request.sample, @outline)
    and @canvas.has_room(disc)
}

// Whether a spot has a new object. A clump may reach into a spot before that spot's turn.
internal fn Page.is_occupied(self, spot: Spot) -> Bool { @occupied_spots.has(spot) }

// Whether the budget has enough left for all that a match found missing.
internal fn Page.affords(self, found: Match) -> Bool {
  claim result
    == (@request.budget is not some(most) or @additions.size + found.images().size <= most)

  budget = @request.budget else return true
  @additions.size + found.images().size <= budget
}

// Adds all that a match found missing. `shortfall` says why that isn't all that belongs in the
// spot.
internal fn Page.fill(edit self, spot: Spot, found: Match, shortfall: GapReason?) {
  proved require found.error() <= @request.max_error
  proved require @affords(found) and not @has_run_out and shortfall is not :budget
  require shortfall is not :edge or @request.margin is not none

  claim are_copies(@additions, old @additions, found.images(), found.measured_error())
  claim not @has_run_out
  claim @is_done(spot) and @follows(old self) and identical(@gaps, old @gaps)
  claim if shortfall is some(reason) {
    @pending_gaps.get(spot) == reason and identical(@matched_spots, old @matched_spots)
  } else {
    identical(@pending_gaps, old @pending_gaps)
  }

  @plant(found.images(), found.measured_error())
  if shortfall is some(reason) {
    @pending_gaps[spot] = reason
  } else {
    @matched_spots = proof_only(@matched_spots + [spot])
  }
}

// Adds the first objects of a match that the budget can't afford, and leaves the rest of its spot.
internal fn Page.run_out(edit self, spot: Spot, found: Match) {
  proved require found.error() <= @request.max_error and not @affords(found) and not @has_run_out

  claim @has_run_out and @is_done(spot) and @follows(old self)
  claim are_first_copies(@additions, old @additions, found)
  claim (old @gaps).is_prefix_of(@gaps) and identical(@pending_gaps, old @pending_gaps)

  // What's left of the budget is too little for the next planting.
  claim if @request.budget is some(most) {
    every i in @additions.size + 1..=most {
      not @starts_planting(found.images(), i - old @additions.size)
    }
  }

  budget = @request.budget else panic("only a budget runs out")
  images = found.images()
  var count = budget - @additions.size

  // With a margin no clump is cut, even if that leaves some of the budget unspent.
  while @request.margin is not none and not @starts_planting(images, count) { count -= 1 }

  @plant(images[..count], found.measured_error())
  @has_run_out = true
  @leave_unplanted(spot)
}

fn Page.plant(edit self, images: [Image], error: F64?) {
  proved require not @has_run_out
  proved require @request.budget is not some(budget) or @additions.size + images.size <= budget

  claim are_copies(@additions, old @additions, images, error)
  claim @follows(old self) and identical(@gaps, old @gaps) and not @has_run_out

  for i, image in images {
    if @starts_planting(images, i) { @planting_count += 1 }

    // allow(slow-guard): The region is tested once more for each object, which costs far less than finding it did.
    @add(image.source, image.disc.position, error, @planting_count - 1)
  }
}

// A match has one copy of a clump at most, with its members side by side.
fn Page.starts_planting(self, images: [Image], i: Size) -> Bool {
  i == 0 or @clump_of[images[i].source] != @clump_of[images[i - 1].source]
}

// Whether the additions are the earlier ones, and then a match's objects with its error.
internal spec fn are_copies(
  additions: [Addition],
  earlier: [Addition],
  images: [Image],
  error: F64?,
) -> Bool {
  additions.size == earlier.size + images.size
    and identical(additions[..earlier.size], earlier)
    and every i, image in images { is_copy(additions[earlier.size + i], image, error) }
}

// The same, but with only the first of the match's objects, if any.
internal spec fn are_first_copies(
  additions: [Addition],
  earlier: [Addition],
  found: Match,
) -> Bool {
  count = additions.size - earlier.size
  0 <= count < found.images().size
    and are_copies(additions, earlier, found.images()[..count], found.measured_error())
}

spec fn is_copy(addition: Addition, image: Image, error: F64?) -> Bool {
  addition.source == image.source
    and addition.disc.position == image.disc.position
    and identical(addition.error, error)
}

fn Page.add(edit self, source: Size, position: Point, error: F64?, planting: Size) {
  proved require not @has_run_out
  proved require @request.budget is not some(budget) or @additions.size < budget
  require @request.fits(Disc { ..@request.sample[source], position })
  require error is not some(measured) or measured <= @request.max_error
  require clears_outline(position, @request.sample, @outline)

  claim @follows(old self)

  disc = Disc { ..@request.sample[source], position }
  spot = Spot.at(position, @pitch)
  if @gap_spots.has(spot) or not @canvas.place(disc) { panic("the search only adds what has room") }
  @occupied_spots.add(spot)
  @additions.push(Addition { source, disc, error, planting })
}

// Makes a gap of a spot where no match was good enough.
internal fn Page.leave_empty(edit self, spot: Spot, best_error: F64?, reason: GapReason) {
  proved require reason is not :budget
  require not @is_occupied(spot)
  require best_error is not some(error) or error > @request.max_error
  require reason is not :edge or @request.margin is not none and best_error is none

  claim @is_done(spot) and @follows(old self)

  @add_gap(spot, best_error, reason)
}

// Makes a budget gap of a spot. If it has a new object already, more may have belonged there, so
// the ground around that makes several.
internal fn Page.leave_unplanted(edit self, spot: Spot) {
  proved require @has_run_out

  claim @is_done(spot) and @follows(old self) and @has_run_out
  claim identical(@additions, old @additions) and identical(@pending_gaps, old @pending_gaps)
  claim (old @gaps).is_prefix_of(@gaps)

  // All of the spot that could still be planted is reported.
  claim every point: Point {
    if Spot.at(point, @pitch) == spot and @request.region.contains(point) {
      (any gap in @gaps { gap.reason is :budget and gap.area.has(point) })
        or (any disc in @canvas.discs { disc.position == point })
        or is_in_polygon(point, @outline.corners)
    }
  }

  if not @is_occupied(spot) {
    @add_gap(spot, none, :budget)
    return
  }

  whole = spot.area(@pitch) else panic("a region's spots are in range")
  @gap_spots.add(spot)
  parts = @canvas.split_around_centers(whole)
  for i, area in parts {
    invariant every point: Point {
      if (any part in parts[..i] { part.has(point) }) and @request.region.contains(point) {
        (any gap in @gaps { gap.reason is :budget and gap.area.has(point) })
          or is_in_polygon(point, @outline.corners)
      }
    }

    if @request.region.touches(area) and not @outline.encloses(area) {
      @gaps.push(Gap { area, best_error: none, reason: :budget })
    }
  }
}

fn Page.add_gap(edit self, spot: Spot, best_error: F64?, reason: GapReason) {
  proved require not @is_occupied(spot)
  proved require best_error is not some(error) or error > @request.max_error
  proved require @request.explains(reason, best_error)
  proved require reason is not :budget or @has_run_out and best_error is none

  claim @is_done(spot) and @follows(old self)

  area = spot.area(@pitch) else panic("a region's spots are in range")
  @gap_spots.add(spot)
  @gaps.push(Gap { area, best_error, reason })
}

// Makes a gap of each spot that fell short and is still empty, now that nothing more will be
// added.
internal fn Page.report_pending(edit self) {
  claim @pending_gaps.is_empty() and @follows(old self) and identical(@additions, old @additions)
  claim identical(@matched_spots, old @matched_spots)
  claim identical(@gaps[..old @gaps.size], old @gaps) and every gap in @gaps[old @gaps.size..] {
    (old @pending_gaps).any((_, reason) => reason == gap.reason) and gap.best_error is none
  }

  pending = copy @pending_gaps
  for spot, reason in pending {
    invariant @follows(old self) and identical(@pending_gaps, old @pending_gaps)
    invariant every done, _ in pending {
      _rest.has(done) or @is_occupied(done) or every point: Point {
        if Spot.at(point, @pitch) == done {
          any gap in @gaps { gap.area.has(point) }
        }
      }
    }

    if not @is_occupied(spot) { @add_gap(spot, none, reason) }
  }

  @pending_gaps = Map()
}

// A spot that has a new object can't be a gap, though the margin may have taken another from it.
// This makes an edge gap of the part where that one belonged, now that nothing more will be added.
internal fn Page.report_omitted(edit self, points: [Point]) {
  require points.is_empty() or @request.margin is not none

  claim @follows(old self) and identical(@additions, old @additions)
  claim identical(@pending_gaps, old @pending_gaps)

  // The budget may have made gaps of the whole spot.
  unreported = points.filter(point => not @gap_spots.has(Spot.at(point, @pitch)))
  var reported = Set<Rectangle>()
  for point in unreported {
    spot = Spot.at(point, @pitch)
    if not @is_occupied(spot) or not @request.region.has(point) { continue }
    area = @empty_part_at(spot, point) else continue
    if reported.has(area) { continue }
    reported.add(area)
    @gap_spots.add(spot)
    @gaps.push(Gap { area, best_error: none, reason: :edge })
  }
}

// Halves a spot until the part with the point has no object, so that two parts never half overlap.
fn Page.empty_part_at(self, spot: Spot, point: Point) -> Rectangle? {
  claim if result is some(area) {
    (every disc in @canvas.discs { not area.has(disc.position) }) and every inside: Point {
      if area.has(inside) { Spot.at(inside, @pitch) == spot }
    }
  }

  var part = spot.area(@pitch) else panic("a region's spots are in range")
  while not @canvas.is_clear(part) {
    if part.low == part.high { return none }
    [first, second] = part.halves()
    part = if first.has(point) { first } else { second }
  }

  part
}
