// All that some games print, from the owner's cases. Each is a file in transcripts/.
import ./wording { wipe }

const files = embed "transcripts/"

// The files spell a wipe as <wipe>, so that reading one doesn't clear your screen.
pub fn saved_transcript(name: Str) -> Text {
  (_, bytes) = files.first_where(file => file.0 == "{name}.txt") else panic("no such transcript")
  text = bytes.utf8() else panic("a transcript is text")
  text.replace("<wipe>", wipe)
}
