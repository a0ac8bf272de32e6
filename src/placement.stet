// Finds the first product that a set of items can join without meeting a lookalike. Products are
// numbered from 0, and an item goes by its look, which is a number that its lookalikes share.

// A style may become thousands of products, so they're searched a block at a time.
const block_size = 64
const all_products: u64 = u64.max_value()

pub type Placement {
  // For a block and a look, each of the block's products has a bit, which is set if it has the
  // look.
  bits: Map<(Int, Int), u64>,
  // For a look, how many blocks at the start have it in every product. A search skips those.
  full_blocks: Map<Int, Size>,
}

spec fn is_set(bits: u64, bit: Int) -> Bool { 0 <= bit < block_size and ((bits >> bit) & 1) == 1 }

// True if the product has an item with this look.
pub spec fn Placement.has(self, product: Int, look: Int) -> Bool {
  is_set(@bits.get((product / block_size, look)) else 0, product % block_size)
}

pub fn Placement.new() -> Placement { Placement { bits: Map(), full_blocks: Map() } }

// Returns the bits of the block's products that have any of the looks.
fn Placement.clashes(self, block: Size, looks: [Size]) -> u64 {
  claim every bit in 0..block_size {
    every look in looks {
      is_set(result, bit) or not is_set(@bits.get((block, look)) else 0, bit)
    }
  }

  var clashes: u64 = 0
  for look in looks {
    clashes |= @bits.get((block, look)) else 0
    if clashes == all_products { break }
  }

  clashes
}

fn Placement.mark(edit self, block: Size, bit: Size, look: Size) {
  require bit < block_size
  claim @has(block * block_size + bit, look)
  claim every product: Size {
    every other: Size { @has(product, other) or not (old self).has(product, other) }
  }

  @bits.get_or_insert((block, look), 0) |= u64(1) << bit
  while @bits.get((@full_blocks.get(look) else 0, look)) == all_products {
    @full_blocks.get_or_insert(look, 0) += 1
  }
}

// Adds the looks to the first product that has none of them, and returns that product.
pub fn Placement.add(edit self, looks: [Size]) -> Size {
  claim every look in looks { @has(result, look) and not (old self).has(result, look) }
  claim every product: Size {
    every look: Size { @has(product, look) or not (old self).has(product, look) }
  }

  var block: Size = looks.filter_map(look => @full_blocks.get(look)).max() else 0
  while @clashes(block, looks) == all_products { block += 1 }

  bit = (~@clashes(block, looks)).trailing_zeros()
  for at, look in looks {
    invariant every done in looks[..at] { @has(block * block_size + bit, done) }

    @mark(block, bit, look)
  }

  block * block_size + bit
}
