// Tracks which of the sample's clumps have been copied less than their share. Left alone, matching
// favors small clumps from the middle of the sample, and the mix of kinds drifts.

// A clump is never owed or overdrawn by more copies than this, so that a clump that had no room in
// one part of the region doesn't flood another.
const max_owed = 3.0

internal type Balance { owed: List<F64> }

internal fn Balance.new(clump_count: Size) -> Balance {
  Balance { owed: List.filled(clump_count, 0.0) }
}

// Notes that a clump was copied, which puts all the others a little behind.
internal fn Balance.record(edit self, clump: Size) {
  share = 1.0 / F64(@owed.size)
  @owed[clump] -= 1.0
  for edit owed in @owed { owed = (owed + share).clamp(-max_owed, max_owed) }
}

// From -1 for a clump that's far ahead of its share, to 1 for one that's far behind.
internal fn Balance.need(self, clump: Size) -> F64 { @owed[clump] / max_owed }
