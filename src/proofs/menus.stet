// Lemmas about how many combinations some menus have.
part of menus

proof fn product_without(counts: [Int], at: Int) {
  require 0 <= at < counts.size
  claim product_of(counts) == product_of(counts.without(at)) * counts[at]
  decreases counts.size

  last = counts.size - 1
  if at < last { product_without(counts[..last], at) }
}

proof fn product_ignores_order(a: [Int], b: [Int]) {
  require is_permutation(a, b)
  claim product_of(a) == product_of(b)
  decreases a.size

  if a.last() is some(last) and b.find_where(count => count == last) is some(at) {
    product_without(b, at)
    product_ignores_order(a[..a.size - 1], b.without(at))
  }
}
