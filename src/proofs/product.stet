// Lemmas that take what's known of a product's menus to what a shopper sees of its variants.
part of product

// True if the options show these menus, and each variant has the labels of its item's classes.
spec fn are_labeled(variants: [Variant], arranged: [Menu], options: [Option]) -> Bool {
  options.size == arranged.size
    and every n, option in options {
      option.labels.size == arranged[n].values.count and names.all_differ(option.labels)
    }
    and every at, variant in variants {
      variant.values.size == options.size and every n, menu in arranged {
        at < menu.values.classes.size
          and options[n].labels[menu.values.classes[at]] == variant.values[n]
      }
    }
}

proof fn picks_follow_classes(
  variants: [Variant],
  arranged: [Menu],
  options: [Option],
  i: Int,
  j: Int,
) {
  require are_labeled(variants, arranged, options), 0 <= i < variants.size, 0 <= j < variants.size
  claim every n, menu in arranged {
    (variants[i].values[n] == variants[j].values[n]) == menu.values.alike(i, j)
  }
}

proof fn labels_are_used(variants: [Variant], arranged: [Menu], options: [Option]) {
  require are_labeled(variants, arranged, options)
  require every menu in arranged { menu.values.classes.size == variants.size }
  claim are_all_used(options, variants)

  prove every n, option in options {
    every class, label in option.labels {
      variants[arranged[n].values.firsts[class]].values.get(n) == label
    }
  }
}

// True if each variant has the positions of its item's classes.
spec fn have_positions(variants: [Variant], arranged: [Menu], positions: [List<Size>]) -> Bool {
  every at, variant in variants {
    variant.positions.size == positions.size and every n, own in positions {
      n < arranged.size
        and at < arranged[n].values.classes.size
        and own.get(arranged[n].values.classes[at]) == variant.positions[n]
    }
  }
}

proof fn positions_follow_labels(
  variants: [Variant],
  arranged: [Menu],
  options: [Option],
  positions: [List<Size>],
) {
  require are_labeled(variants, arranged, options), have_positions(variants, arranged, positions)
  require positions.size == arranged.size
  require every n, menu in arranged {
    menu.values.classes.size == variants.size
      and positions[n].size == menu.values.count
      and run_from_one(positions[n])
  }

  claim are_positioned(variants, options)

  prove every n, own in positions {
    every class, position in own {
      variants[arranged[n].values.firsts[class]].positions[n] == position
    }
  }
}

proof fn some_menu_differs(arranged: [Menu], size: Int, i: Int, j: Int) {
  require every menu in arranged { menu.values.classes.size == size }, 0 <= i < size, 0 <= j < size
  require menus.differences_in(arranged, i, j) > 0
  claim any menu in arranged { not menu.values.alike(i, j) }
}

// Items that differ in just one attribute of one menu are alike in the other menus.
proof fn just_one_menu_differs(arranged: [Menu], size: Int, n: Int, i: Int, j: Int) {
  require every menu in arranged { menu.values.classes.size == size }, 0 <= i < size, 0 <= j < size
  require 0 <= n < arranged.size, not arranged[n].varied[0].values.alike(i, j)
  require menus.differences_in(arranged, i, j) == 1
  claim every m, menu in arranged { menu.values.alike(i, j) == (m != n) }
}

proof fn needed_menu_is_a_choice(
  variants: [Variant],
  arranged: [Menu],
  options: [Option],
  kept: [Varying],
  n: Int,
) {
  require are_labeled(variants, arranged, options), 0 <= n < arranged.size
  require every menu in arranged { menu.values.classes.size == variants.size }
  require varying.is_needed(arranged[n].varied[0], kept, [], variants.size)
  require every i: Int {
    every j: Int {
      menus.differences_in(arranged, i, j) == varying.differences(kept, i, j)
    }
  }

  claim is_a_choice(n, variants)

  prove every i in 0..variants.size {
    every j in 0..variants.size {
      if not arranged[n].varied[0].values.alike(i, j) and varying.differences(kept, i, j) == 1 {
        is_a_choice(n, variants)
      }
    }
  } by {
    just_one_menu_differs(arranged, variants.size, n, i, j)
    picks_follow_classes(variants, arranged, options, i, j)
    prove every m in 0..variants[i].values.size {
      (variants[i].values.get(m) != variants[j].values.get(m)) == (m == n)
    }
  }
}

// Returns every way to pick a label from each option.
spec fn all_picks(options: [Option]) -> [List<Text>] {
  last = options.last() else return [[]]
  extended(all_picks(options[..options.size - 1]), last.labels)
}

spec fn extended(starts: [List<Text>], labels: [Text]) -> [List<Text>] {
  claim result.size == starts.size * labels.size
  claim every start in starts {
    every label in labels { result.has(start + [label]) }
  }

  last = starts.last() else return []
  extended(starts[..starts.size - 1], labels) + labels.map(label => last + [label])
}

proof fn all_picks_are_counted(options: [Option]) {
  claim all_picks(options).size == menus.product_of(options.map(option => option.labels.size))
  decreases options.size

  if options.size > 0 {
    earlier = options[..options.size - 1]
    all_picks_are_counted(earlier)
  }
}

proof fn all_picks_has(options: [Option], picks: [Text]) {
  require is_offered(picks, options)
  claim all_picks(options).has(picks)
  decreases options.size

  if options.size > 0 {
    last = options.size - 1
    all_picks_has(options[..last], picks[..last])
  }
}

// The variants are all different, so if there are as many as combinations, each has one.
proof fn enough_variants_leave_no_gaps(variants: [Variant], options: [Option]) {
  require variants.all_distinct(variant => variant.values)
  require every variant in variants { is_offered(variant.values, options) }
  require variants.size >= menus.product_of(options.map(option => option.labels.size))
  claim has_no_gaps(variants, options)

  all_picks_are_counted(options)
  prove every variant in variants { all_picks(options).has(variant.values) } by {
    all_picks_has(options, variant.values)
  }

  pigeonhole(variants, variant => variant.values, all_picks(options))
}

proof fn descriptions_ignore_order(before: [Variant], after: [Variant], options: [Option]) {
  require is_permutation(after, before), are_described(before, options)
  claim are_described(after, options)

  items = before.map(each => each.item)
  others = after.map(each => each.item)
  prove every variant in before {
    every n, option in options {
      variant.values.get(n) is some(value) and option.describes(value, variant.item, others)
    }
  } by {
    if variant.values.get(n) is some(label) {
      wording.more_items_describe_too(option, label, variant.item, items, others)
    }
  }
}
