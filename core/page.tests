fn dot(x: u8) -> Disc { Disc { kind: 0, position: Point { x, y: 0 }, radius: 1 } }

test "a gap has no room, and a spot with a new object is occupied" {
  sample: List<Disc> = [dot(0), dot(20)]
  pattern = Pattern.of(sample) else panic("the sample has a scale")
  region = Region.rectangle(dot(0).position, dot(200).position)
  var page = Page(Request { sample, existing: sample, region, max_error: 0.5 }, pattern)
  page.add(1, dot(40).position, 0.5, planting: 0)
  expect page.is_occupied(Spot.at(dot(40).position, pattern.pitch))
  expect page.has_room(dot(60)) and not page.has_room(dot(59))
  page.leave_empty(Spot.at(dot(60).position, pattern.pitch), 0.6, :no_match)
  expect not page.has_room(dot(69)) and page.has_room(dot(70))
}

test "a spot that lacked room becomes a gap at the end, unless it has got an object by then" {
  sample: List<Disc> = [dot(0), dot(20)]
  pattern = Pattern.of(sample) else panic("the sample has a scale")
  region = Region.rectangle(dot(0).position, dot(200).position)
  var page = Page(Request { sample, existing: sample, region, max_error: 0.5 }, pattern)
  for x in [u8(40), 80] {
    page.fill(Spot.at(dot(x).position, pattern.pitch), Match {}, shortfall: :no_room)
  }

  page.fill(Spot.at(dot(120).position, pattern.pitch), Match {}, shortfall: none)
  page.add(1, dot(40).position, 0.5, planting: 0)
  page.report_pending()
  expect page.gaps is [gap] and gap.area.has(dot(80).position) and gap.reason is :no_room
}
