// Passes the keyboard between people, so that each one's turn is private.
import io
import ./commands
import ./neighbors { Neighbor }
import ./prompts { Quit, ask }

// Only the full name goes on, so that a stray key shows nothing.
pub fn hand_over(you: Neighbor, edit input: io.Reader) {
  claim if succeeds {
    last ask returned line and line.trim().equals_no_case_ascii(you.name)
  }

  prompt = "Pass the keyboard to {you.title}. {you.title}, type your name."
  loop {
    line = ask_between_turns(prompt, edit input)
    if commands.spelling(line.trim(), you) == :in_full { return }
  }
}

pub fn hide_turn(edit input: io.Reader) {
  _ = ask_between_turns("Press Enter to hide your turn.", edit input)
  wipe_screen()
}

// Moves the cursor to the top, and clears the screen and then its scrollback.
pub fn wipe_screen() { Console.print("\u{1b}[H\u{1b}[2J\u{1b}[3J") }

// Of the free words, only quit works here.
fn ask_between_turns(prompt: Str, edit input: io.Reader) -> Text {
  line = ask(prompt, edit input)
  if commands.parse_aside(line) == :quit { fail Quit {} }
  line
}
