type Few = Int where 0 <= it <= 3

fn of(keys: [Int]) -> Partition { Partition.by(keys.size, at => keys[at]) }

expect of([7, 3, 7, 9]).classes == [0, 1, 0, 2]
expect of([7, 3, 7, 9]).groups([1, 2, 3, 4]) == [[1, 3], [2], [4]]
expect of([7, 3, 7, 9]).first_members() == [0, 1, 3]
expect Partition.whole(0).count == 0

test "partitions agree with comparing every pair" (rows: List<(Few, Few)>) {
  left = of(rows.map(row => Int(row.0)))
  right = of(rows.map(row => Int(row.1)))
  both = left.along_with(right)
  expect both.count == Set.of(rows).size
  for i, a in rows {
    for j, b in rows { expect (both.classes[i] == both.classes[j]) == (a == b) }
  }

  expect left.follows_from(right) == rows.all(a => rows.all(b => a.1 != b.1 or a.0 == b.0))
}
