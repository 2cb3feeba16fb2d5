// All that some games print, from the owner's cases. Each is a file in transcripts/.
const files = embed "transcripts/"

pub const wipe = "\u{1b}[H\u{1b}[2J\u{1b}[3J"

// The files spell a wipe as <wipe>, so that reading one doesn't clear your screen.
pub fn saved_transcript(name: Str) -> Text {
  (_, bytes) = files.first_where(file => file.0 == "{name}.txt") else panic("no such transcript")
  text = bytes.utf8() else panic("a transcript is text")
  text.replace("<wipe>", wipe)
}
