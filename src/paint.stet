// The colors of the screen, and sentences drawn in them.
import extra/tui { Run, Style }
import ./collection { Sentence }
import ./tags { Tag }
import ./wording

// New material is underlined too, so that it shows without color.
pub const new_word = Style { color: :green, bold: true, underline: true }
pub const new_pattern = Style { color: :magenta, underline: true }
pub const heading = Style { color: :cyan, bold: true }
pub const alert = Style { color: :red, bold: true }
pub const caution = Style { color: :yellow, bold: true }
pub const muted = Style { dim: true }

// The sentence with its new words colored. New patterns follow it, as do any new words that its
// text doesn't spell as they were tagged.
pub fn sentence(shown: Sentence, fresh: [Tag]) -> List<Run> {
  claim shown.text.bytes.is_prefix_of(result.flat_map(run => run.text.bytes))

  pieces = wording.pieces(shown)
  var runs = pieces.map(piece => {
    Run { text: piece.text, style: if piece.is_new(fresh) { new_word } else { Style {} } }
  })

  prove runs.flat_map(run => run.text.bytes) == pieces.flat_map(piece => piece.text.bytes)
  for tag in fresh {
    invariant shown.text.bytes.is_prefix_of(runs.flat_map(run => run.text.bytes))

    if pieces.any(piece => piece.tags.has(tag)) { continue }
    style = if tag.kind is :word { new_word } else { new_pattern }
    runs.extend([Run { text: " " }, Run { text: "‹{tag.name}›", style }])
  }

  runs
}
