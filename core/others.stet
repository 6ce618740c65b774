// Takes in the other objects that agree with the sample's own lattice. One object may fit several
// places in the order of kinds, so its best match doesn't say which it has.

part of growth

// Puts the others that agree in phase with the sample. If it can grow into the region, they're also
// left for it to reach. Growing from them too would make a seam, where a match has objects on both
// sides to account for, and wobbles have no room to give.
fn Growth.take_in_others(edit self) {
  if @pattern.sort.method is :matching { return }
  lattice = @pattern.lattice()
  grows_in = @pattern.discs.any(disc => {
    @page.request.region.touches(Rectangle.around([disc.position]).widened(@pattern.reach))
  })

  for disc, place in @agreeing_others(lattice) {
    spot = Spot.at(disc.position, @pattern.pitch)
    offset = place.shift_to(disc.position)

    // A hand-placed grid keeps its places, while a row may have stretched on its way here.
    is_wobble = @pattern.sort.wobbles_in_place() and offset.extent() <= lattice.leeway
    @phases[spot] = if is_wobble { Shift { x: 0, y: 0 } } else { offset }
    if grows_in and (is_wobble or offset.extent() == 0) { @unreached.add(spot) }
  }
}

// Returns each one with its place. Some of a patch that's out of step would agree by chance, so
// none counts that's in sight of one that doesn't.
fn Growth.agreeing_others(self, lattice: Lattice) -> Map<Disc, Point> {
  var agreeing = Map<Disc, Point>(), strays = List<Disc>()
  for disc in @others {
    if not @pattern.has_kind(disc.kind) { continue }
    if lattice.place_of(disc, @pattern.discs) is some(place) {
      agreeing[disc] = place
    } else {
      strays.push(disc)
    }
  }

  for stray in strays {
    for disc in @page.canvas.around(stray.position, @pattern.reach) {
      _ = agreeing.swap_remove(disc)
    }
  }

  agreeing
}

// Whether a match takes account of an object. Those of kinds that the sample lacks are only
// obstacles, and so is one that's waiting for growth to reach its spot.
fn Growth.heeds(self, disc: Disc) -> Bool {
  @pattern.has_kind(disc.kind)
    and (@unreached.is_empty() or not @unreached.has(Spot.at(disc.position, @pattern.pitch)))
}
