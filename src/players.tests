test "any list of different names is read, in any case, and printed in turn order" {
  var named = List<Neighbor>()
  for _ in 0..each(1..=4) { named.push(each(Neighbor.all)) }
  read = Players.read(named.map(person => person.title).join(",").upper_ascii())
  expect (read is none) == (Set.of(named).size < named.size)

  players = read else return
  for neighbor in Neighbor.all { expect players.has(neighbor) == named.has(neighbor) }
  expect players.lone() == if named.size == 1 { named[0] } else { none }
  expect "{players}" == named.map(person => person.name).sorted().join(",")
}

test "an empty list, or an empty, unknown or repeated name, is refused" {
  list = each("", ",", "ada,", ",ada", "ada,,dov", "a", "me", "ada,zed", "ada, dov", "ada,cleo,Ada")
  expect Players.read(list) is none
}
