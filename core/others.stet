// Takes in the other objects that agree with the sample's own lattice. One object may fit several
// places in the order of kinds, so its best match doesn't say which it has.

part of growth

// Returns the phase of each one that agrees. Some of a patch that's out of step would agree by
// chance, so none counts that's in sight of one that doesn't.
fn agreeing_others(others: Set<Disc>, pattern: Pattern, page: Page) -> Map<Disc, Shift> {
  var agreeing = Map<Disc, Shift>(), strays = List<Disc>()
  if pattern.sort.method is :matching { return agreeing }
  lattice = pattern.lattice()
  for disc in others {
    if not pattern.has_kind(disc.kind) { continue }
    place = lattice.place_of(disc, pattern.discs) else {
      strays.push(disc)
      continue
    }

    // A hand-placed grid keeps its places, while a row may have stretched on its way here.
    offset = place.shift_to(disc.position)
    is_wobble = pattern.sort.wobbles_in_place() and offset.extent() <= lattice.leeway
    agreeing[disc] = if is_wobble { sample_phase } else { offset }
  }

  for stray in strays {
    for disc in page.canvas.around(stray.position, pattern.reach) { _ = agreeing.swap_remove(disc) }
  }

  agreeing
}

// If the sample can grow into the region, the others that are in its own phase are left for it to
// reach. Growing from them too would make a seam, where a match has objects on both sides to
// account for, and wobbles have no room to give.
fn spots_to_reach(agreeing: Map<Disc, Shift>, pattern: Pattern, region: Region) -> Set<Spot> {
  var spots = Set<Spot>()
  for disc, phase in agreeing {
    if phase == sample_phase { spots.add(Spot.at(disc.position, pattern.pitch)) }
  }

  if spots.is_empty() { return spots }
  grows_in = pattern.discs.any(disc => {
    region.touches(Rectangle.around([disc.position]).widened(pattern.reach))
  })

  if grows_in { spots } else { Set() }
}

// Whether a match takes account of an object. Those of kinds that the sample lacks are only
// obstacles, and so is one that's waiting for growth to reach its spot.
fn Growth.heeds(self, disc: Disc) -> Bool {
  @pattern.has_kind(disc.kind)
    and (@unreached.is_empty() or not @unreached.has(Spot.at(disc.position, @pattern.pitch)))
}
