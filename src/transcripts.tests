// The helper for tests that compare all that a script prints.
import ./player
import ./scripts

// What `play` prints for this script, with the seed that it has by default.
pub fn transcript(script: Str) -> Text {
  var text = ""
  player.play(scripts.parse(script), 1, piece => text.add(piece))
  text
}
