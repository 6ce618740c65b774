// Finds the clumps in a sample, which are copied whole or not at all.

import ./geometry { Point }

// A clump is at least this many times as far from everything else as its members are from the next.
const isolation = 1.4

// An edge of the shortest tree that joins some points.
internal data Link { from: Size, to: Size, length: F64 }

// Returns the links of a minimum spanning tree by Prim's algorithm, shortest first.
internal fn shortest_links(points: [Point]) -> List<Link> {
  // Each point that's not yet in the tree waits with its shortest link to it.
  var waiting = List<Link>(), links = List<Link>()
  for to in 1..points.size {
    waiting.push(Link { from: 0, to, length: points[0].distance(points[to]) })
  }

  while waiting.find_min_by(link => link.length) is some(shortest) {
    joined = waiting.swap_remove(shortest)
    links.push(joined)
    for edit link in waiting {
      length = points[joined.to].distance(points[link.to])
      if length < link.length { link = Link { from: joined.to, to: link.to, length } }
    }
  }

  links.sort_by(link => link.length)
  links
}

// Returns each clump's members, by their indexes in rising order, and the clumps by first member.
// Every point is in one clump, perhaps by itself.
internal fn find_clumps(points: [Point]) -> List<List<Size>> {
  clumps_within(F64.infinity(), shortest_links(points), points)
}

// Returns the clumps inside those that only the widest spaces set apart, such as the clumps in a
// short row of clumps.
internal fn find_inner_clumps(points: [Point]) -> List<List<Size>> {
  links = shortest_links(points)
  widest = links.last()?.length else 0.0
  along_row = links.last_where(link => link.length * isolation <= widest)?.length else 0.0
  clumps_within(along_row / isolation, links, points)
}

// No clump has a link that's longer than `limit`.
fn clumps_within(limit: F64, links: [Link], points: [Point]) -> List<List<Size>> {
  // Clusters are merged along the links, and each is judged when its nearest neighbor arrives. One
  // that passes replaces the clumps inside it. Both are known by the index of one member.
  var cluster_of = List<Size>.filled_by(points.size, i => i), clump_of = copy cluster_of
  var longest_link = List.filled(points.size, 0.0)
  for link in links {
    (kept, merged) = (cluster_of[link.from], cluster_of[link.to])
    for cluster in [kept, merged] {
      longest = longest_link[cluster]
      if link.length < longest * isolation or longest > limit { continue }
      members = indexes_of(cluster, cluster_of)
      if runs_across(members.map(i => points[i]), link.length, points) { continue }
      for i in members { clump_of[i] = cluster }
    }

    for i in indexes_of(merged, cluster_of) { cluster_of[i] = kept }
    longest_link[kept] = link.length
  }

  var clumps = Map<Size, List<Size>>()
  for i, clump in clump_of { clumps.get_or_insert(clump, []).push(i) }
  clumps.values()
}

fn indexes_of(label: Size, labels: [Size]) -> List<Size> {
  var indexes = List<Size>()
  for i, each in labels {
    if each == label { indexes.push(i) }
  }

  indexes
}

// Whether a cluster is longer than its distance from the rest, and runs across most of the sample,
// as a row does. It may be part of something longer, so it's copied an object at a time.
fn runs_across(cluster: [Point], separation: F64, sample: [Point]) -> Bool {
  var start = cluster[0], end = cluster[0]
  for i, a in cluster {
    for b in cluster[..i] {
      if a.squared_distance(b) > start.squared_distance(end) { (start, end) = (a, b) }
    }
  }

  length = start.distance(end)
  if length <= separation { return false }
  var low = 0.0, high = 0.0
  for point in sample {
    along = F64((point.x - start.x) * (end.x - start.x) + (point.y - start.y) * (end.y - start.y))
    low = min(low, along / length)
    high = max(high, along / length)
  }

  length > (high - low) / 2.0
}
