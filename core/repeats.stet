// Finds how a pattern repeats itself. There are two standards of evidence, since a mistake costs
// more in some uses than in others.
//
// An apparent repeat only needs a few marks to agree with it and none to disagree. That's quick to
// find, and it's enough to say how far a match has to look.
//
// A confirmed repeat needs much of the sample to agree, in each direction that the sample has. It
// takes that to say what belongs at every place of a lattice.

import ./geometry { Point, Polygon, Rectangle, Shift, turn }
import ./steps { Steps, cross }

// A point with something that may repeat, such as a kind, a radius or a clump's shape. All that
// matters of a label is whether it's the same as another.
internal type Mark { internal readonly position: Point, label: Size }

// Makes a mark of each point. `label_of` is given the point's index.
internal fn marks_of<Label: Key + Owned + Copy>(
  points: [Point],
  label_of: fn(Size) -> Label,
) -> List<Mark> {
  var numbers = Map<Label, Size>(), marks = List<Mark>()
  for i, position in points {
    marks.push(Mark { position, label: numbers.get_or_insert(label_of(i), i) })
  }

  marks
}

// Returns the shortest steps by which the marks seem to repeat, both across and down or in the one
// way that they do. It only tries the ways from one mark, which is the middle one unless it's
// given.
internal fn apparent_repeat(marks: [Mark], outline: Polygon, seen_from: Point? = none) -> Steps? {
  from = seen_from else middle_of(marks, outline)
  shown = Set.of(marks)
  var repeats = marks.map(mark => mark.position)
  repeats.retain(to => to != from and is_repeat(from.shift_to(to), shown, outline))
  repeats.sort_by(to => from.squared_distance(to))

  first = try repeats.first()
  second = repeats.first_where(to => turn(from, first, to) != 0)
  Steps { first: from.shift_to(first), second: second.map(to => from.shift_to(to)) }
}

fn middle_of(marks: [Mark], outline: Polygon) -> Point {
  center = Rectangle.around(outline.corners).center()
  middle = marks.min_by(mark => mark.position.squared_distance(center)) else panic("no marks")
  middle.position
}

// Returns the shortest steps by which all the marks repeat, if they show that in each direction
// that they have. It tries the way between each two. `blanks` are the empty places among them.
internal fn confirmed_repeat(marks: [Mark], blanks: [Point], outline: Polygon) -> Steps? {
  shown = Set.of(marks)
  points = marks.map(mark => mark.position)
  var ways = Set<Shift>()
  for from in points {
    ways.extend(points.filter(to => to != from).map(to => from.shift_to(to)))
  }

  // A few marks in a corner would agree by chance, so a quarter of them have to.
  taken = Set.of(points)
  var repeats = ways.into_list().filter(way => {
    is_repeat(way, shown, outline) and count_pairs(way, taken) * 4 >= points.size
  })

  repeats.sort_by(way => way.length())
  first = try repeats.first()
  second = repeats.first_where(way => cross(first, way) != 0.0)
  if second is none and outline.corners.size > 2 { return none }

  // A lone accent or blank isn't repeated just because the marks around it are alike.
  steps = Steps { first, second }
  if not blanks.is_empty() and not recurs(blanks, steps) { return none }
  for _, alike in marks.group_by(mark => mark.label) {
    if not recurs(alike.map(mark => mark.position), steps) { return none }
  }

  steps
}

// Whether two of the points are one of these steps apart.
fn recurs(points: [Point], steps: Steps) -> Bool {
  set = Set.of(points)
  count_pairs(steps.first, set) > 0 or steps.second is some(way) and count_pairs(way, set) > 0
}

fn count_pairs(way: Shift, points: Set<Point>) -> Int {
  points.count(point => point.shifted(way) is some(moved) and points.has(moved))
}

// Whether each mark that a shift keeps within the outline, either way, lands on one with its own
// label. A single pair would do that by chance.
fn is_repeat(shift: Shift, marks: Set<Mark>, outline: Polygon) -> Bool {
  var landings = 0
  for mark in marks {
    for way in [shift, shift.reversed()] {
      position = mark.position.shifted(way) else continue
      if marks.has(Mark { ..mark, position }) {
        landings += 1
      } else if outline.has(position) {
        return false
      }
    }
  }

  landings > 2
}
