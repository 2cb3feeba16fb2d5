// What you can type, and what you're told if it won't do.
import ./courtyard { Haul, Refusal, longest_haul, rounds }
import ./game { Action, notes_each }
import ./neighbors { Neighbor }
import ./scoring { points_for_naming, points_for_note }

pub fn help(you: Neighbor) -> Text {
  rivals = you.rivals_clockwise().map(rival => rival.title)
  """
    You are {you.title}. You, {rivals[0]}, {rivals[1]} and {rivals[2]} share one looped clothesline, and each
    of you secretly loves a different neighbor. Each turn, do one thing:

      note     peg up a garment with one of your {notes_each} love notes inside
      decoy    peg up an empty one, which looks just the same
      haul N   move the whole line: +1 to +{longest_haul} with the arrows, -1 to -{longest_haul} against
      search   take down what hangs outside your window, and keep any note in it

    A note is secretly delivered when anyone's haul STOPS it at the right window.
    After {rounds} rounds, everyone guesses who loves whom. Each delivered note
    scores {points_for_note}, and each rival's sweetheart that you name scores {points_for_naming}.
    The neighbors watch where you haul your laundry, so lay a false trail.

    These don't take a turn: try N, look, clues, help, quit.
    """
}

// What you can ask for on your turn or at dusk, without spending a move or a guess. Between private
// turns, only quit works.
pub type Aside = look | clues | help | quit

// A line that's typed on your turn.
pub type Command = act(Action) | try_haul(Haul) | aside(Aside)

// A line that's typed at dusk. A hint is printed after whatever the aside shows.
pub type Answer = guess(Neighbor) | aside(Aside, hint: Text?) | mistake(advice: Text)

pub table Mistake | advice: Str {
  unknown_word    | "Type note, decoy, haul N or search, or help for the rules."
  bad_distance    | "Haul 1, 2 or 3 pegs either way, as in: haul +2, or haul -1."
  bad_try         | "Try 1, 2 or 3 pegs either way, as in: try +2, or try -1."
}

pub table explain(refusal: Refusal) -> Str {
  :game_over         => "The game is over."
  :peg_taken         => "Something already hangs outside your window. Search it, or haul."
  :basket_empty      => "You have no garments left to peg up."
  :no_notes_left     => "You have no notes left, but you can still peg up a decoy."
  :nothing_to_search => "Nothing hangs outside your window."
}

pub fn parse_aside(line: Str) -> Aside? {
  match line.trim().lower_ascii() {
    "look" | "l" => :look
    "clues" | "c" => :clues
    "help" | "?" => :help
    "quit" => :quit
    else => none
  }
}

// Fails with a Mistake.
pub fn parse_command(line: Str) -> Command {
  if parse_aside(line) is some(aside) { return :aside(aside) }
  lowered = line.lower_ascii()
  match lowered.words().list() {
    ["note" | "n"] | ["peg", "note"] => :act(:peg_note)
    ["decoy" | "d"] | ["peg", "decoy"] => :act(:peg_decoy)
    ["search" | "s"] => :act(:search)
    ["haul" | "h", distance] => :act(:haul(parse_haul(distance, :bad_distance)))
    ["haul" | "h", ..] => fail Mistake.bad_distance
    ["try", distance] => :try_haul(parse_haul(distance, :bad_try))
    ["try", ..] => fail Mistake.bad_try
    [distance] if distance.to_int() is not none => :act(:haul(parse_haul(distance, :bad_distance)))
    else => fail Mistake.unknown_word
  }
}

fn parse_haul(word: Str, mistake: Mistake) -> Haul {
  distance = word.to_int() else fail mistake
  Haul.of(distance) else fail mistake
}

// Reads your answer to the question of whom the rival loves.
pub fn parse_answer(line: Str, you: Neighbor, rival: Neighbor) -> Answer {
  var hint: Text? = none
  if parse_neighbor(line, you) is some(named) and named != rival {
    // This is only asked of a name, so that a huge line is never split into words.
    if not is_command(line) { return :guess(named) }

    // The line is an initial that's short for a command. For yourself, the question offers "me".
    if named != you {
      hint = "To name {named.title}, type {named.pronoun} name in full."
    }
  }

  if parse_aside(line) is some(aside) { return :aside(aside, hint) }
  :mistake(hint else "Type one of those three.")
}

fn is_command(line: Str) -> Bool {
  _ = parse_command(line) catch _ { return false }
  true
}

// Reads "me", a name or an initial.
pub fn parse_neighbor(line: Str, you: Neighbor) -> Neighbor? {
  word = line.trim()
  if word.equals_no_case_ascii("me") { return you }
  Neighbor.all.first_where(each => spelling(word, each) is not none)
}

pub type Spelling = in_full | initial

// How the word names the neighbor, if it does. Every name that's typed at a prompt is matched here.
pub fn spelling(word: Str, neighbor: Neighbor) -> Spelling? {
  if word.equals_no_case_ascii(neighbor.name) { return :in_full }
  if word.equals_no_case_ascii(neighbor.name.first_bytes(1)) { :initial } else { none }
}
