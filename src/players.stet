// Which neighbors are played by people. The rest are computers.
import ./neighbors { Neighbor }

// The people are in turn order.
pub type Players { people: List<Neighbor> }

pub const only_ada = Players { people: [:ada] }

pub fn Players.has(self, neighbor: Neighbor) -> Bool { @people.has(neighbor) }

// The only person, or none if several share the keyboard.
pub fn Players.lone(self) -> Neighbor? {
  if @people is [person] { person } else { none }
}

pub fn Players.are_several(self) -> Bool { @lone() is none }

pub Players is Shown {
  fn text(self) -> Text { @people.map(person => person.name).join(",") }
}

pub Players is FromText {
  misfit = "must be one to four of ada, bruno, cleo and dov, each once, as in ada,cleo"

  fn read(text: Str) -> Players? {
    var named = List<Neighbor>()
    for name in text.split(',') {
      person = try Neighbor.from_name(name.trim().lower_ascii())
      if named.has(person) { return none }
      named.push(person)
    }

    Players { people: Neighbor.all.filter(neighbor => named.has(neighbor)) }
  }
}
