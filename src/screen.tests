// What a test types and what it reads back, whether at a Desk or in the whole program.
import extra/tui

pub const up = "\x1b[A"
pub const down = "\x1b[B"
pub const right = "\x1b[C"
pub const left = "\x1b[D"
pub const home_key = "\x1b[H"
pub const end_key = "\x1b[F"
pub const escape = "\x1b"

pub data Screen { text: Text }

pub fn Screen.new(frame: tui.Frame) -> Screen { Screen { text: frame.text() } }

// Whether one line has just this text, space for space.
pub fn Screen.shows(self, text: Str) -> Bool { @text.contains(text) }

// The text, with one space between its words, so that padding and wrapping don't matter.
pub fn Screen.flowed(self) -> Text { single_spaced(@text) }

// Whether the flowed text has all of these.
pub fn Screen.says(self, phrases: [Str]) -> Bool {
  words = @flowed()
  phrases.all(phrase => words.contains(phrase))
}

// The flowed text inside the open dialog, which has all but six columns on each side.
pub fn Screen.in_dialog(self) -> Text {
  rows = @text.lines().map(line => line.char_list()).filter(row => row.size > 72)
  single_spaced(rows.map(row => row[7..73].map(c => "{c}").join("")).join(" "))
}

fn single_spaced(text: Str) -> Text { text.words().list().join(" ") }
