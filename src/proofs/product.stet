// Lemmas that take what's known of a product's menus to what a shopper sees of its variants.
part of product

// True if the options show these menus, and each variant has the labels of its item's classes.
spec fn are_labeled(variants: [Variant], arranged: [Menu], options: [Option]) -> Bool {
  options.size == arranged.size
    and every n, option in options {
      option.labels.size == arranged[n].values.count and names.all_differ(option.labels)
    }
    and every at, variant in variants {
      variant.values.size == options.size and every n, menu in arranged {
        at < menu.values.classes.size
          and options[n].labels[menu.values.classes[at]] == variant.values[n]
      }
    }
}

proof fn picks_follow_classes(
  variants: [Variant],
  arranged: [Menu],
  options: [Option],
  i: Int,
  j: Int,
) {
  require are_labeled(variants, arranged, options), 0 <= i < variants.size, 0 <= j < variants.size
  claim every n, menu in arranged {
    (variants[i].values[n] == variants[j].values[n]) == menu.values.alike(i, j)
  }
}

proof fn some_menu_differs(arranged: [Menu], size: Int, i: Int, j: Int) {
  require every menu in arranged { menu.values.classes.size == size }, 0 <= i < size, 0 <= j < size
  require menus.differences_in(arranged, i, j) > 0
  claim any menu in arranged { not menu.values.alike(i, j) }

  prove any menu in arranged { varying.differences(menu.parts, i, j) > 0 }
}

// Items that differ in just one attribute of one menu are alike in the other menus.
proof fn just_one_menu_differs(arranged: [Menu], size: Int, n: Int, i: Int, j: Int) {
  require every menu in arranged { menu.values.classes.size == size }, 0 <= i < size, 0 <= j < size
  require 0 <= n < arranged.size, not arranged[n].parts[0].values.alike(i, j)
  require menus.differences_in(arranged, i, j) == 1
  claim every m, menu in arranged { menu.values.alike(i, j) == (m != n) }

  prove varying.differences(arranged[n].parts, i, j) >= 1
  prove menus.differences_in(arranged.without(n), i, j) == 0
  prove every m, menu in arranged { m == n or varying.differences(menu.parts, i, j) == 0 }
}

proof fn needed_menu_is_a_choice(
  variants: [Variant],
  arranged: [Menu],
  options: [Option],
  kept: [Varying],
  n: Int,
) {
  require are_labeled(variants, arranged, options), 0 <= n < arranged.size
  require every menu in arranged { menu.values.classes.size == variants.size }
  require varying.is_needed(arranged[n].parts[0], kept, [], variants.size)
  require every i: Int {
    every j: Int {
      menus.differences_in(arranged, i, j) == varying.differences(kept, i, j)
    }
  }

  claim is_a_choice(n, variants)

  prove every i in 0..variants.size {
    every j in 0..variants.size {
      if not arranged[n].parts[0].values.alike(i, j) and varying.differences(kept, i, j) == 1 {
        is_a_choice(n, variants)
      }
    }
  } by {
    just_one_menu_differs(arranged, variants.size, n, i, j)
    picks_follow_classes(variants, arranged, options, i, j)
    prove every m in 0..variants[i].values.size {
      (variants[i].values.get(m) != variants[j].values.get(m)) == (m == n)
    }
  }
}
