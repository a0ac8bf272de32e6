// Separates the items of a style that no attribute tells apart, since they can't be variants of one
// product.
import ./attributes { Attribute, has_no_lookalikes, look_alike }
import ./partition { Partition }
import ./placement { Placement }
import ./sheet { Item }
import ./titles
import ./varying

// Two or more items that agree on every attribute.
pub data Lookalikes { items: List<Item> }

// Returns groups that have no lookalikes, and adds those that it separated to `found`. Items with
// equal titles stay together where they can.
pub fn separate(
  items: [Item],
  title_column: Size?,
  ranked: [Attribute],
  edit found: List<Lookalikes>,
) -> List<List<Item>> {
  proved require items.size > 0
  claim every item: Item {
    result.sum(group => group.count_of(item)) == items.count_of(item)
  }

  claim every group in result { group.size > 0 and has_no_lookalikes(group, ranked) }

  // Titles never part a style that has no lookalikes.
  claim if has_no_lookalikes(items, ranked) { result == [items] }

  looks = varying.combination(varying.find(items, ranked), items.size)
  if turns_in(looks).all(turn => turn == 1) { return [items] }

  for group in looks.groups(items) {
    if group.size > 1 { found.push(Lookalikes { items: group }) }
  }

  products = products_for(looks, titles.equal_titles(items, title_column, ranked))
  prove every i in 0..items.size {
    every j in 0..i {
      not products.alike(i, j) or not look_alike(items[i], items[j], ranked)
    }
  }

  products.groups(items)
}

// True if two of the items whose titles are equal to this one's are lookalikes.
spec fn has_own_lookalikes(at: Int, looks: Partition, by_title: Partition) -> Bool {
  any i in 0..looks.classes.size {
    any j in 0..i {
      by_title.alike(i, at) and by_title.alike(j, at) and looks.alike(i, j)
    }
  }
}

// Items with equal titles form a set, but the second of each of their lookalikes form another, and
// so on. Each set goes in the first product that has no lookalike of any of its items.
fn products_for(looks: Partition, by_title: Partition) -> Partition {
  require by_title.classes.size == looks.classes.size
  claim result.classes.size == looks.classes.size
  claim every i in 0..looks.classes.size {
    every j in 0..i { not result.alike(i, j) or not looks.alike(i, j) }
  }

  // Items with equal titles share a product, unless that title has lookalikes of its own.
  claim every i in 0..looks.classes.size {
    every j in 0..looks.classes.size {
      result.alike(i, j) or not by_title.alike(i, j) or has_own_lookalikes(i, looks, by_title)
    }
  }

  turns = turns_in(looks.along_with(by_title))
  sets = Partition.by(turns.size, at => (by_title.classes[at], turns[at]))
  var placement = Placement(), product_of_set = List<Size>()
  for set, set_looks in sets.groups(looks.classes) {
    invariant product_of_set.size == set
    invariant every i, own in sets.classes {
      own >= set or placement.has(product_of_set[own], looks.classes[i])
    }

    invariant every i, a in sets.classes {
      every j, b in sets.classes {
        not (a < b < set) or product_of_set[a] != product_of_set[b] or not looks.alike(i, j)
      }
    }

    prove every i, own in sets.classes { own != set or set_looks.has(looks.classes[i]) }
    product_of_set.push(placement.add(set_looks))
  }

  Partition.by(turns.size, at => product_of_set[sets.classes[at]])
}

// Numbers the items of each class, from 1.
fn turns_in(looks: Partition) -> List<Int> {
  claim result.size == looks.classes.size
  claim every i in 0..result.size {
    every j in 0..i { result[j] < result[i] or not looks.alike(i, j) }
  }

  claim every i, turn in result {
    turn == 1 or any j in 0..i { looks.alike(i, j) }
  }

  var seen = List.filled(looks.count, 0), turns = List<Int>()
  for class in looks.classes {
    invariant every i, turn in turns { turn <= seen[looks.classes[i]] }
    invariant every other, count in seen { count == 0 or looks.classes[..turns.size].has(other) }

    seen[class] += 1
    turns.push(seen[class])
  }

  turns
}
