import random
import ./hints { Effect }
import ./shortcuts { Shortcuts }
import ../reference/plain

type Count = Int where 2 <= it <= 16
type Extra = Int where 0 <= it <= 18

fn row_of(address: Address) -> List<u64> {
  bits.row_of(plain.members_of(address, most_essential), most_essential) else panic("it fits")
}

// A deal by par climbs from this set, so a seed's puzzle depends on how ties are broken.
test "the best set of shortcuts is the one that combining them picks" (
  essential_count: Count,
  redundant_count: Extra,
  seed: Int,
) {
  var rng = random.new(seed)
  redundant = List.filled_by(redundant_count, _ => Address(rng.below(1 << essential_count)))
  jumps = List.filled_by(essential_count, rank => Address(1) << rank) + redundant
  known = Distances.new(essential_count, jumps)
  essential = List.filled_by(essential_count, rank => Effect.essential(rank))
  combined = Shortcuts.among(essential + redundant.map(jump => Effect.redundant(row_of(jump))))

  for _ in 0..10 {
    hints = row_of(Address(rng.below(1 << essential_count)))
    expect known.fewest_presses(hints) == combined.fewest_presses(hints, redundant_count)
    expect known.best_set(hints) == combined.best_set(hints, redundant_count)
  }
}
