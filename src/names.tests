fn requests(wanted: [Text]) -> List<Request> { wanted.map(name => Request { name }) }

fn given(expected: [Request], made: [Request]) -> List<Text> {
  var names = Names(expected)
  made.map(request => names.reserve(request, n => "{request.name} {n}").name)
}

test "a name that's taken gets the next free number" {
  expect given([], requests(["a", "a 3", "A", "a", "a 2"])) == ["a", "a 3", "A 2", "a 4", "a 2 2"]
}

test "a number is skipped if that name is spoken for" {
  all = requests(["a", "a", "A 2"])
  expect given(all, all) == ["a", "a 3", "A 2"]
}

test "a name goes to the first request with the highest priority" {
  all = [0, 2, 1, 2].map(priority => Request { name: "a", priority })
  expect given(all, all) == ["a 2", "a", "a 3", "a 4"]
}
