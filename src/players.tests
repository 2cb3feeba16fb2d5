test "any list of different names is read, in any case, and printed in turn order" {
  var named = List<Neighbor>()
  for _ in 0..each(1..=4) { named.push(each(Neighbor.all)) }
  read = Players.read(named.map(person => person.title).join(",").upper_ascii())
  expect (read is none) == (Set.of(named).size < named.size)

  players = read else return
  for neighbor in Neighbor.all { expect players.has(neighbor) == named.has(neighbor) }
  expect players.lone() == if named.size == 1 { named[0] } else { none }
  expect "{players}" == named.map(person => person.name).sorted().join(",")
}

test "spaces around a name don't matter" {
  list = each("ada, dov", " Dov , ada", "\tada  ,dov ")
  expect Players.read(list) == Players { people: [:ada, :dov] }
}

test "an empty list, or an empty, unknown or repeated name, is refused" {
  list = each("", ",", "ada,", ",ada", "ada,,dov", "a", "me", "ada,zed", "ada,cleo,Ada")
  expect Players.read(list) is none
}

test "spaces aren't a name or a comma, and don't hide a repeat" {
  expect Players.read(each(" ", "ada, ", "ada, ,dov", "ada dov", "a da", "ada, ada")) is none
}
