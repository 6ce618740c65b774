// Finds the clumps in a sample, which are copied whole or not at all.

import ./geometry { Point }

// A group is at least this many times as far from everything else as its members are from the next.
const isolation = 1.4

// An edge of the shortest tree that joins some points.
internal data Link { from: Size, to: Size, length: F64 }

// Returns the links of a minimum spanning tree by Prim's algorithm, shortest first.
internal fn shortest_links(points: [Point]) -> List<Link> {
  // Each point that's not yet in the tree waits with its shortest link to it.
  var waiting = List<Link>(), links = List<Link>()
  for to in 1..points.size {
    waiting.push(Link { from: 0, to, length: points[0].distance(points[to]) })
  }

  while waiting.find_min_by(link => link.length) is some(shortest) {
    joined = waiting.swap_remove(shortest)
    links.push(joined)
    for edit link in waiting {
      length = points[joined.to].distance(points[link.to])
      if length < link.length { link = Link { from: joined.to, to: link.to, length } }
    }
  }

  links.sort_by(link => link.length)
  links
}

// Returns each group's members, by their indexes. Every point is in one group, perhaps by itself.
internal fn find_groups(points: [Point]) -> List<List<Size>> {
  // Anything wider, such as a row that crosses the sample, may be part of something longer. It has
  // to be copied an object at a time, so that it can carry on.
  widest = width_of(points) / 2.0

  // Clusters are merged along the links, and each is judged when its nearest neighbor arrives. One
  // that passes replaces the groups inside it. Both are known by the index of one member.
  var cluster_of = List<Size>.filled_by(points.size, i => i), group_of = copy cluster_of
  var longest_link = List.filled(points.size, 0.0)
  for link in shortest_links(points) {
    (kept, merged) = (cluster_of[link.from], cluster_of[link.to])
    for cluster in [kept, merged] {
      if link.length < longest_link[cluster] * isolation { continue }
      members = indexes_of(cluster, cluster_of)
      if width_of(members.map(i => points[i])) > widest { continue }
      for i in members { group_of[i] = cluster }
    }

    for i in indexes_of(merged, cluster_of) { cluster_of[i] = kept }
    longest_link[kept] = link.length
  }

  var groups = Map<Size, List<Size>>()
  for i, group in group_of { groups.get_or_insert(group, []).push(i) }
  groups.values()
}

fn indexes_of(label: Size, labels: [Size]) -> List<Size> {
  var indexes = List<Size>()
  for i, each in labels {
    if each == label { indexes.push(i) }
  }

  indexes
}

// The greatest distance between two of the points.
fn width_of(points: [Point]) -> F64 {
  var width = 0.0
  for i, a in points {
    for b in points[..i] { width = max(width, a.distance(b)) }
  }

  width
}
