import ./limits { Limits }

fn names(route: Route) -> List<Text> { route.listed().map(id => route.machines[id].name) }

test "a name is trimmed, has 1 to 40 characters, and is unique whatever its capitals" {
  var route = Route.of_sample()
  expect route.add("\u{a0}Café ") is none and route.add(" " + "e\u{301}".repeat(40)) is none
  expect route.machines[1].name == "Café"
  before = route
  (name, refusal) = each(
    (Text(" CAFÉ "), NameRefusal.taken_name),
    ("cafe\u{301}", :taken_name),
    (" \u{3000}", :blank_name),
    ("x".repeat(41), NameRefusal.long_name),
  )
  expect route.add(name) == refusal and route.rename(0, name) == refusal and route == before
  expect route.rename(1, "CAFÉ ") is none and route.machines[1].name == "CAFÉ"
}

test "there's no 21st machine, and one that takes a removed one's place doesn't take its id" {
  var route = Route.of_sample()
  for number in 2..=20 { expect route.add("Machine {number}") is none }
  expect route.add("Machine 21") == :full_route
  route.remove(19)
  expect route.add("Machine 20") is none and not route.machines.has(19)
}

test "unsigned machines are listed first, then unvisited ones, then by due day, and ties by name" {
  var route = Route.of_sample()
  unsigned = Standing.unsigned(Door(Limits {}, Moment.epoch()))
  added: List<(Text, Standing)> = [
    ("B", :due(9)),
    ("a", :due(9)),
    ("Z", unsigned),
    ("c", :due(-1)),
    ("y", unsigned),
    ("gym", :unvisited),
  ]
  for (name, standing) in added {
    expect route.add(name) is none
    _ = route.choose(route.next_id - 1, Entries.of_empty_machine())
    route.set_standing(standing)
  }

  expect names(route) == ["y", "Z", "gym", "Sample machine", "c", "a", "B"]
}
