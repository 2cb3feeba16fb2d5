// The prompts and replies that several tests expect. They're written out here, and not taken from
// the program, so that a change to its wording fails a test.
import ./neighbors { Neighbor }

pub const your_move = "Your move? (note, decoy, haul N, search)"

pub fn handover_prompt(you: Neighbor) -> Text {
  "Pass the keyboard to {you.title}. {you.title}, type your name."
}

pub const hide = "Press Enter to hide your turn."
pub const wipe = "\u{1b}[H\u{1b}[2J\u{1b}[3J"

// Ada's questions at dusk.
pub const about_bruno = "Who does Bruno love? (me, Cleo, Dov)"
pub const about_cleo = "Who does Cleo love? (me, Bruno, Dov)"
pub const about_dov = "Who does Dov love? (me, Bruno, Cleo)"

pub const not_a_choice = "Type one of those three."
pub const cleo_hint = "To name Cleo, type her name in full."
pub const dov_hint = "To name Dov, type his name in full."

pub fn closing_line(options: Str) -> Text { "(To play this deal again: {options})\n" }

// What's printed when you leave before the finale.
pub fn goodbye(options: Str) -> Text {
  "You close your shutters, and everyone keeps their secrets.\n{closing_line(options)}"
}
