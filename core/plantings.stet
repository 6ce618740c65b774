// Checks that no clump was cut.

import ./object { Disc }
import ./page { Addition }

// Whether each member of an addition's clump is in its planting or among the others, and is moved
// from the sample just as it is.
pub spec fn is_whole(
  addition: Addition,
  additions: [Addition],
  clumps: [List<Size>],
  sample: [Disc],
  others: [Disc],
) -> Bool {
  every clump in clumps {
    if clump.has(addition.source) {
      every member in clump {
        (any mate in additions {
          mate.planting == addition.planting
            and mate.source == member
            and is_in_place(mate.disc, member, addition, sample)
        }) or any other in others { is_in_place(other, member, addition, sample) }
      }
    }
  }
}

pub spec fn is_in_place(disc: Disc, member: Size, addition: Addition, sample: [Disc]) -> Bool {
  member < sample.size
    and addition.source < sample.size
    and disc.kind == sample[member].kind
    and disc.radius == sample[member].radius
    and disc.position.x - sample[member].position.x
      == addition.disc.position.x - sample[addition.source].position.x
    and disc.position.y - sample[member].position.y
      == addition.disc.position.y - sample[addition.source].position.y
}

pub fn are_whole(
  additions: [Addition],
  clumps: [List<Size>],
  sample: [Disc],
  others: [Disc],
) -> Bool {
  claim if result {
    every addition in additions { is_whole(addition, additions, clumps, sample, others) }
  }

  standing = Set.of(others)
  for i, addition in additions {
    for clump in clumps {
      if not clump.has(addition.source) { continue }

      // A planting's members are added one after another.
      nearby = additions[max(i - clump.size, 0)..min(i + clump.size, additions.size)]
      for member in clump {
        shift = sample[addition.source].position.shift_to(addition.disc.position)
        position = sample[member].position.shifted(shift) else return false
        disc = Disc { ..sample[member], position }
        is_new = nearby.any(
          mate => mate.planting == addition.planting and mate.source == member and mate.disc == disc
        )
        if not is_new and not standing.has(disc) { return false }
      }
    }
  }

  true
}
