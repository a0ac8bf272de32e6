import random

test "each set goes in the first product that has none of its looks" (seed: u64) {
  var rng = random.new(seed), placement = Placement(), products = List<List<Size>>()

  // There are enough sets to fill several blocks, and to leave gaps in the early ones.
  look_count = 1 + rng.below(8)
  for _ in 0..rng.below(500) {
    looks = Set.of(List.filled_by(1 + rng.below(4), _ => Size(rng.below(look_count)))).keys()
    first = products.find_where(had => not looks.any(look => had.has(look))) else products.size
    expect placement.add(looks) == first

    products.grow_to(first + 1, [])
    products[first].extend(looks)
  }
}
