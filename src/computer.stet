// The computer neighbors.
import random { Rng }
import ./clothesline { Garment, Kind, Line }
import ./courtyard { Haul, hauls, rounds }
import ./deduction { Suspicions, prospect }
import ./evidence { Evidence, evidence_for, look_alike }
import ./game { Action, Game, Note, notes_each }
import ./neighbors { Neighbor }

// The sweetheart that `guesser` names for `rival`.
pub fn guess(guesser: Neighbor, rival: Neighbor, game: Game) -> Neighbor {
  Suspicions.new(evidence_for(guesser, game)).likeliest_sweetheart(rival)
}

// Changing the sweethearts, the notes or what anyone else found doesn't change a guess.
pub proof fn guesses_use_no_secrets(guesser: Neighbor, rival: Neighbor, one: Game, other: Game) {
  require one.courtyard == other.courtyard
  require one.findings.filter(finding => finding.by == guesser)
    == other.findings.filter(finding => finding.by == guesser)

  claim guess(guesser, rival, one) == guess(guesser, rival, other)
}

// The move that the computer makes for the neighbor whose turn it is.
pub fn choose_action(game: Game, edit rng: Rng) -> Action {
  claim game.courtyard.is_over() or game.allows(result)

  // On its last turn, it never passes up a delivery of its own.
  claim every distance: Haul {
    if game.courtyard.round() == rounds and delivers_for_mover(game, distance) {
      result is :haul(chosen) and delivers_for_mover(game, chosen)
    }
  }

  // How many numbers a mind draws depends on its secrets, so it gets a generator of its own.
  var luck = random.new(rng.next())
  mind = Mind.of_mover(game)

  // A mind can tell from what it knows which hauls would deliver.
  prove every distance: Haul {
    mind.delivers(:haul(distance)) == delivers_for_mover(game, distance)
  }

  mind.choose(edit luck)
}

// The haul would stop a note of the mover's at the window that it's meant for.
spec fn delivers_for_mover(game: Game, distance: Haul) -> Bool {
  any note in game.notes {
    note.garment.owner == game.courtyard.mover()
      and note.fate is :hanging
      and game.courtyard.line.hauled(distance).outside(note.to) == note.garment
  }
}

// This is here to be proved. With the same luck, a computer makes the same move in any two games
// that look the same from its window.
pub fn moves_use_no_secrets(one: Game, other: Game, rng: Rng) -> Bool {
  require look_alike(one.courtyard.mover(), one, other)
  claim result

  var one_rng = copy rng, other_rng = copy rng
  choose_action(one, edit one_rng) == choose_action(other, edit other_rng)
}

// This is here to be proved. The computers share a generator, so a move has to leave the same luck
// for the next one, whatever the game and its secrets.
pub fn luck_uses_no_secrets(one: Game, other: Game, rng: Rng) -> ProofOnly<Bool> {
  claim result

  var one_rng = copy rng, other_rng = copy rng
  _ = choose_action(one, edit one_rng)
  _ = choose_action(other, edit other_rng)
  proof_only(identical(one_rng, other_rng))
}

// Worth is measured in delivered notes.
data Option { action: Action, worth: F64 }

// These were tuned by having four computers play each other.
const worth_of_writing = 0.3
const worth_of_writing_late = 0.5
const worth_of_decoy = 0.28
const worth_of_intercepting = 0.3
const cost_of_rival_note = 0.4
const discretion = 1.1  // the cost of going from unsuspected to found out
const whim = 0.15       // the most that chance adds, so that close calls can't be predicted

// The rounds that a computer allows for pegging up and delivering each note. With no more than that
// left, it's writing late.
const rounds_per_note = 3

// How much a neighbor cares for each kind of mischief, where 1 is ordinary.
data Temperament { spite: F64 = 1.0, nosiness: F64 = 1.0, slyness: F64 = 1.0 }

table temperament(neighbor: Neighbor) -> Temperament {
  :ada   => Temperament {}
  :bruno => Temperament { spite: 1.5 }
  :cleo  => Temperament { nosiness: 1.6 }
  :dov   => Temperament { slyness: 1.4 }
}

// All that a neighbor knows on their turn, which is what a person in their place would know.
data Mind {
  me: Neighbor,
  sweetheart: Neighbor,
  notes: List<Note>,
  evidence: Evidence,
  suspicions: Suspicions,
  gossip: Suspicions,  // what anyone could work out without searching
}

fn Mind.of_mover(game: Game) -> Mind {
  me = game.courtyard.mover()
  evidence = evidence_for(me, game)
  suspicions = Suspicions.new(evidence)
  gossip = Suspicions.new(Evidence { courtyard: game.courtyard, findings: [] })
  Mind {
    me,
    sweetheart: game.sweethearts.of(me),
    notes: game.notes_from(me),
    evidence,
    suspicions,
    gossip,
  }
}

// A neighbor can tell from what they know whether a move is allowed.
spec fn Mind.can_do(self, action: Action) -> Bool {
  courtyard = @evidence.courtyard
  can_peg = courtyard.line.outside(@me) is none and courtyard.basket(@me).size > 0
  match action {
    :peg_note => can_peg and @notes.size < notes_each
    :peg_decoy => can_peg
    :haul(_) => true
    :search => courtyard.line.outside(@me) is not none
  }
}

fn Mind.choose(self, edit rng: Rng) -> Action {
  claim @can_do(result)
  claim every distance: Haul {
    if @evidence.courtyard.round() == rounds and @delivers(:haul(distance)) { @delivers(result) }
  }

  var options = @options()
  for edit option in options { option.worth += whim * rng.float() }

  // After the last turn there's no later chance, so nothing outweighs a delivery.
  if @evidence.courtyard.round() == rounds and options.any(option => @delivers(option.action)) {
    options.retain(option => @delivers(option.action))
  }

  best = options.max_by(option => option.worth) else panic("hauling is always an option")
  best.action
}

// Whether the move would deliver a note of my own.
fn Mind.delivers(self, action: Action) -> Bool {
  :haul(distance) = action else return false
  line = @evidence.courtyard.line.hauled(distance)
  @notes.any(note => note.arrives_on(line))
}

fn Mind.options(self) -> List<Option> {
  require @notes.size <= notes_each
  claim every option in result { @can_do(option.action) }
  claim every distance: Haul {
    any option in result { option.action == :haul(distance) }
  }

  courtyard = @evidence.courtyard
  var options =
    hauls.map(distance => Option { action: :haul(distance), worth: @worth_of_haul(distance) })
  if courtyard.line.outside(@me) is some(garment) {
    if garment.owner != @me {
      options.push(Option { action: :search, worth: @worth_of_search(garment) })
    }
  } else if courtyard.round() < rounds {
    options += @pegging_options()
  }

  options
}

fn Mind.pegging_options(self) -> List<Option> {
  notes_left = notes_each - @notes.size
  garments_left = @evidence.courtyard.basket(@me).size
  var options = List<Option>()
  if notes_left > 0 and garments_left > 0 {
    is_pressed = rounds - @evidence.courtyard.round() <= rounds_per_note * notes_left
    options.push(Option {
      action: :peg_note,
      worth: if is_pressed { worth_of_writing_late } else { worth_of_writing },
    })
  }

  if garments_left > notes_left {
    options.push(Option { action: :peg_decoy, worth: worth_of_decoy })
  }

  options
}

// A search may stop a note, and may settle who its writer loves.
fn Mind.worth_of_search(self, garment: Garment) -> F64 {
  chance = Neighbor.all.sum(to => @suspicions.chance_of_note_in(garment, to))
  suspected = @suspicions.likeliest_sweetheart(garment.owner)
  doubt = 1.0 - @suspicions.chance_of_love(garment.owner, suspected)
  temperament(@me).nosiness * chance * (worth_of_intercepting + doubt)
}

// Giving yourself away counts against a haul, so one that parks a decoy at the wrong window pays.
fn Mind.worth_of_haul(self, distance: Haul) -> F64 {
  from = @evidence.courtyard.line
  to = from.hauled(distance)
  exposure =
    @gossip.chance_after_haul(@me, @sweetheart, from, to) - @gossip.chance_of_love(@me, @sweetheart)
  @worth_of_line(to) - @worth_of_line(from) - discretion * temperament(@me).slyness * exposure
}

fn Mind.worth_of_line(self, line: Line) -> F64 {
  Neighbor.all.sum(owner => Kind.all.sum(kind => @worth_of_garment(line, Garment { owner, kind })))
}

fn Mind.worth_of_garment(self, line: Line, garment: Garment) -> F64 {
  if garment.owner != @me {
    threat = Neighbor.all.sum(
      to => @suspicions.chance_of_note_in(garment, to) * prospect(line, garment, to)
    )
    return -cost_of_rival_note * temperament(@me).spite * threat
  }

  if @notes.any(note => note.is_inside(garment)) {
    prospect(line, garment, @sweetheart)
  } else {
    0.0
  }
}
