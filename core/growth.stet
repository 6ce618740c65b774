// Grows the arrangement one spot at a time.

import random
import ./balance { Balance }
import ./canvas { Canvas }
import ./geometry { Point, Rectangle, Shift, max_coordinate }
import ./matching { Image, Match, Surroundings, compare, unseen_share }
import ./object { Disc }
import ./pattern { Pattern }
import ./region { Region }
import ./spacing { Spacing }
import ./spots { Spot, growth_order }

// How many of the objects nearest to a spot are lined up with the sample.
const anchor_count = 4

// Matches whose errors are about this close are chosen between by need and by luck.
const variety = 0.05

// A match may find part of a spot empty just because the sample ends there. This much counts
// against it if that's the whole spot. A quarter of it has to outweigh `variety`.
const blindness = 0.25

// How much of its error is forgiven a match that copies the most needed groups.
const steering = 0.5

// A spot that was left empty. `best_error` is none if the sample couldn't be laid over it at all.
pub data Gap { area: Rectangle, best_error: F64? }

// An object that was copied, and the error of the match that it came from.
pub data Addition { source: Size, position: Point, error: F64 }

pub data Grown { additions: List<Addition> = [], gaps: List<Gap> = [] }

type Choice = matched(Match) | unmatched(F64?)

// How much of a spot is in the region.
type Coverage = whole | partial

type Growth {
  pattern: Pattern,
  region: Region,
  canvas: Canvas,
  balance: Balance,
  settled: Map<Spot, Coverage>,
  // The spots that have a new object. A group may reach into a spot before its turn.
  occupied: Set<Spot>,
  gaps: Set<Spot>,
}

// `existing` is everything on the page, including the sample.
pub fn grow(
  take pattern: Pattern,
  existing: [Disc],
  region: Region,
  max_error: F64,
  edit rng: random.Rng,
) -> Grown {
  side = pattern.pitch
  starts = existing.filter(disc => pattern.has_kind(disc.kind)).map(disc => disc.position)
  canvas = Canvas(Spacing.of(pattern.discs), existing, grid_side(pattern))
  balance = Balance(pattern.groups.size)
  var growth = Growth {
    pattern,
    region,
    canvas,
    balance,
    settled: Map(),
    occupied: Set(),
    gaps: Set(),
  }

  var grown = Grown {}
  for spot in growth_order(region, side, starts) {
    area = spot.area(side) else panic("a region's spots are in range")
    if growth.pattern.outline.encloses(area) { continue }
    coverage: Coverage = if region.encloses(area) { :whole } else { :partial }
    match growth.choose(area, max_error, edit rng) {
      :matched(found) => {
        for image in found.missing.flat_map(each => each.images) {
          if not growth.canvas.place(image.disc) { panic("a match's objects have room") }
          position = image.disc.position
          growth.occupied.add(Spot.at(position, side))
          grown.additions.push(Addition { source: image.source, position, error: found.error() })
        }

        for each in found.missing { growth.balance.record(each.group) }
        growth.settled[spot] = coverage
      }
      :unmatched(_) if growth.occupied.has(spot) => growth.settled[spot] = coverage
      :unmatched(best_error) => {
        growth.gaps.add(spot)
        grown.gaps.push(Gap { area, best_error })
      }
    }
  }

  grown
}

// Most searches of the canvas are for a spot's surroundings, and no sample object is oversized.
fn grid_side(pattern: Pattern) -> Int {
  var side = min(pattern.reach, max_coordinate)
  for disc in pattern.discs { side = max(side, disc.radius) }
  side
}

// Returns one of the best matches that are within the allowed error, or else the lowest error.
fn Growth.choose(self, area: Rectangle, max_error: F64, edit rng: random.Rng) -> Choice {
  around = @surroundings(area)
  var best: Match? = none, best_score = F64.infinity(), best_error: F64? = none
  for shift in shifts_to_try(@pattern, around, edit rng) {
    var found = compare(@pattern, around, shift, point => @is_settled(point))
    found.crop(point => @region.has(point))
    handicap = rng.float() * variety / 2.0 + blindness * unseen_share(@pattern, area, shift)

    // Looking for room is slow and can only raise the error, so it's skipped for a sure loser.
    if score(found.error(), 1.0, handicap) >= best_score { continue }
    found.drop_crowded(disc => @has_room(disc))
    error = found.error()
    best_error = min(best_error else error, error)
    if error <= max_error and score(error, @need(found), handicap) < best_score {
      best_score = score(error, @need(found), handicap)
      best = found
    }
  }

  if best is some(found) { :matched(found) } else { :unmatched(best_error) }
}

// Ranks a match, lowest first. Between exact matches, need and luck together only span `variety`,
// so they can't spoil a regular pattern.
fn score(error: F64, need: F64, handicap: F64) -> F64 {
  error * (1.0 - steering * need) - variety * need / 4.0 + handicap
}

fn Growth.need(self, found: Match) -> F64 {
  if found.missing.is_empty() { return 0.0 }
  var total = 0.0
  for each in found.missing { total += @balance.need(each.group) }
  total / F64(found.missing.size)
}

// Nothing is added to a gap, or among the sample's own objects.
fn Growth.has_room(self, disc: Disc) -> Bool {
  not @gaps.has(Spot.at(disc.position, @pattern.pitch))
    and not @pattern.outline.has(disc.position)
    and @canvas.has_room(disc)
}

// Objects of kinds that the sample lacks are only obstacles, and aren't matched.
fn Growth.surroundings(self, area: Rectangle) -> Surroundings {
  center = area.center()
  var discs = @canvas.around(center, @pattern.reach)
  discs.retain(disc => @pattern.has_kind(disc.kind))
  discs.sort_by(disc => disc.position.squared_distance(center))
  Surroundings { area, discs }
}

// The sample's own ground is settled from the start. Gaps and what's outside the region never are.
fn Growth.is_settled(self, point: Point) -> Bool {
  if @settled.get(Spot.at(point, @pattern.pitch)) is some(coverage) {
    if coverage is :whole or @region.has(point) { return true }
  }

  @pattern.outline.has(point)
}

// Returns each way to lay the sample over the spot with one of its objects on a nearby one of the
// same kind. If there's nothing nearby, any of its objects may start a new patch in the spot.
fn shifts_to_try(pattern: Pattern, around: Surroundings, edit rng: random.Rng) -> List<Shift> {
  area = around.area
  if around.discs.is_empty() {
    start = Point {
      x: rng.between(area.low.x, area.high.x),
      y: rng.between(area.low.y, area.high.y),
    }

    return pattern.discs.map(disc => disc.position.shift_to(start))
  }

  var shifts = Set<Shift>()
  for anchor in around.discs.first_items(anchor_count) {
    for disc in pattern.discs {
      if disc.kind != anchor.kind { continue }
      shift = disc.position.shift_to(anchor.position)
      if pattern.outline.touches(area.shifted(shift.reversed()) else continue) { shifts.add(shift) }
    }
  }

  shifts.into_list()
}
