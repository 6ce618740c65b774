// Lays the sample over the page at a spot, and measures how well the two agree around it.

import ./geometry { Point, Rectangle, Shift }
import ./object { Disc }
import ./pattern { Pattern }

// The sample says nothing about an object that's beyond its outline, so that's half a mismatch. If
// it were free, the match that saw the least would always win.
const unseen_cost = 0.5

// A spot, and the objects within the pattern's reach of its center.
internal data Surroundings { area: Rectangle, discs: List<Disc>, wanted: Wanted = :all_in_spot }

// What a match is to copy. In a lattice, that's the clump for one place, if there is one. It may be
// just over the spot's edge, even on settled ground.
internal type Wanted = all_in_spot | one_in(Rectangle) | nothing

// A sample object at the position that a shift gives it on the page.
internal data Image { source: Size, disc: Disc }

// What the page lacks of a clump that reaches into the spot. That's all of it, unless it was cut.
internal data Missing {
  clump: Size,
  images: List<Image>,
  // A member that would be out of the range of coordinates has no image.
  is_in_range: Bool = true,
}

// How well the sample fits in one position.
internal data Match {
  missing: List<Missing> = [],
  // The members of the clumps that belong in the spot, but don't fit within the margin.
  left_out: List<Image> = [],
  // Each object that's compared adds its weight, and up to that much cost.
  cost: F64 = 0.0,
  weight: F64 = 0.0,
  // Whether the page had any objects near the spot to compare.
  has_neighbors: Bool = false,
  // Whether something that was missing had no room.
  is_crowded: Bool = false,
  // Whether a clump was wanted for an open place, but something near it was taken for a member.
  is_place_taken: Bool = false,
}

// Whether something that's on the page keeps the match from adding all that belongs in the spot.
internal fn Match.is_obstructed(self) -> Bool { @is_crowded or @is_place_taken }

// This is 0 if everything around the spot has an exact partner, and 1 if nothing has any.
internal fn Match.error(self) -> F64 {
  if @weight > 0.0 { @cost / @weight } else { 0.0 }
}

// The error that the match's objects report. With no neighbors, there's none to measure.
internal fn Match.measured_error(self) -> F64? {
  if @has_neighbors { @error() } else { none }
}

internal fn Match.images(self) -> List<Image> { @missing.flat_map(each => each.images) }

fn Match.count(edit self, cost: F64, weight: F64) {
  @cost += cost * weight
  @weight += weight
}

// Falls from 1 at the spot's center to 0 at the pattern's reach.
fn weight_at(point: Point, center: Point, pattern: Pattern) -> F64 {
  closeness = max(1.0 - point.distance(center) / F64(pattern.reach), 0.0)
  closeness * closeness
}

// Compares the page with the sample after it's moved by `shift`. `is_settled` says where the page
// is finished, so that an object that's absent there was meant to be. `may_be_cut` says which
// objects may have lost the rest of their clump to the edge of an earlier region.
internal fn compare(
  pattern: Pattern,
  around: Surroundings,
  shift: Shift,
  is_settled: fn(Point) -> Bool,
  may_be_cut: fn(Disc) -> Bool,
) -> Match {
  claim result.has_neighbors == not around.discs.is_empty()

  center = around.area.center()
  tolerance = F64(pattern.pitch) * 0.75
  images = images_near(center, F64(pattern.reach) + tolerance, pattern, shift)
  partners = pair_up(around.discs, images, tolerance)

  var found = Match { has_neighbors: not around.discs.is_empty() }
  var is_paired = List.filled(pattern.discs.size, false)
  var is_finished = List.filled(pattern.clumps.size, false)
  for i, disc in around.discs {
    var cost = 1.0
    if partners[i] is some(partner) {
      image = images[partner]
      is_paired[image.source] = true
      cost = difference(disc, image.disc, tolerance)

      // The rest of a clump that's partly there will never come, unless it's this very clump, cut.
      if disc != image.disc or not may_be_cut(disc) {
        is_finished[pattern.clump_of[image.source]] = true
      }
    } else if not is_in_outline(disc.position, pattern, shift) {
      cost = unseen_cost
    }

    found.count(cost, weight_at(disc.position, center, pattern))
  }

  for image in images {
    if is_paired[image.source] { continue }
    position = image.disc.position
    clump = pattern.clump_of[image.source]
    is_at_place = around.wanted is :one_in(ground) and ground.has(position)
    is_wanted = is_at_place or around.wanted is :all_in_spot and around.area.has(position)
    if is_finished[clump] or not is_at_place and is_settled(position) {
      found.count(1.0, weight_at(position, center, pattern))
    } else if is_wanted and not found.missing.any(each => each.clump == clump) {
      absent = pattern.clumps[clump].filter(member => not is_paired[member])
      members = absent.filter_map(member => image_of(member, pattern, shift))
      found.missing.push(Missing {
        clump,
        is_in_range: members.size == absent.size,
        images: members,
      })
    }
  }

  found
}

// Drops the missing objects that aren't wanted, which is no mismatch.
internal fn Match.crop(edit self, is_wanted: fn(Disc) -> Bool) {
  for edit each in @missing { each.images.retain(image => is_wanted(image.disc)) }
  @missing.retain(each => not each.images.is_empty())
}

// Drops each missing clump that doesn't fit whole, which is no mismatch. It's noted as left out if
// one of its members belongs in the region.
internal fn Match.leave_out(edit self, fits: fn(Disc) -> Bool, belongs: fn(Point) -> Bool) {
  claim identical(@error(), (old self).error())
  claim every each in old @missing {
    @missing.has(each)
      or not @left_out.is_empty()
      or every image in each.images { not belongs(image.disc.position) }
  }

  for each in replace(edit @missing, []) {
    if each.is_in_range and each.images.all(image => fits(image.disc)) {
      @missing.push(each)
    } else if each.images.any(image => belongs(image.disc.position)) {
      @left_out.extend(each.images)
    }
  }
}

// Drops each missing clump that can't be placed whole, and counts it as a mismatch.
internal fn Match.drop_crowded(edit self, has_room: fn(Disc) -> Bool) {
  claim @is_crowded == (old @is_crowded or @missing.size < old @missing.size)

  (clumps, wanted) = (@missing.size, @missing.sum(each => each.images.size))
  @missing.retain(each => each.images.all(image => has_room(image.disc)))
  if @missing.size < clumps { @is_crowded = true }
  @count(1.0, F64(wanted - @missing.sum(each => each.images.size)))
}

// Returns how much of the spot the sample says nothing about, from 0 to 1.
internal fn unseen_share(pattern: Pattern, area: Rectangle, shift: Shift) -> F64 {
  seen = area.corners()
    .count(corner => corner.shifted(shift.reversed()) is some(point) and pattern.sees(point))
  1.0 - F64(seen) / 4.0
}

fn image_of(source: Size, pattern: Pattern, shift: Shift) -> Image? {
  disc = pattern.discs[source]
  Image { source, disc: Disc { ..disc, position: try disc.position.shifted(shift) } }
}

fn is_in_outline(point: Point, pattern: Pattern, shift: Shift) -> Bool {
  point.shifted(shift.reversed()) is some(in_sample) and pattern.outline.has(in_sample)
}

fn images_near(center: Point, reach: F64, pattern: Pattern, shift: Shift) -> List<Image> {
  var images = List<Image>()
  images.reserve(pattern.discs.size)
  for source in 0..pattern.discs.size {
    image = image_of(source, pattern, shift) else continue
    if F64(image.disc.position.squared_distance(center)) < reach * reach { images.push(image) }
  }

  images
}

// Pairs objects of the same kind that are within the tolerance of each other, the most alike first.
// Returns each disc's partner, and gives no image two.
fn pair_up(discs: [Disc], images: [Image], tolerance: F64) -> List<Size?> {
  var pairs = List<(F64, Size, Size)>()
  for i, disc in discs {
    for j, image in images {
      if image.disc.kind != disc.kind { continue }
      if F64(disc.position.squared_distance(image.disc.position)) < tolerance * tolerance {
        pairs.push((difference(disc, image.disc, tolerance), i, j))
      }
    }
  }

  pairs.sort_by(pair => pair.0)
  var partners = List<Size?>.filled(discs.size, none), is_taken = List.filled(images.size, false)
  for (_, i, j) in pairs {
    if partners[i] is not none or is_taken[j] { continue }
    partners[i] = j
    is_taken[j] = true
  }

  partners
}

// How unlike two partners are, from 0 to 1, by how far an edge of one is from the other's.
fn difference(a: Disc, b: Disc, tolerance: F64) -> F64 {
  min((a.position.distance(b.position) + F64((a.radius - b.radius).abs())) / tolerance, 1.0)
}
