// Names and lines of dialogue are given one spelling as they're read, so that retyping a page on
// another keyboard isn't taken for a change to the script.
import unicode

const max_name_chars = 100

// A soft hyphen, a zero-width space, two direction marks, a word joiner and a byte order mark.
const invisibles: [Str] = ["\u{ad}", "\u{200b}", "\u{200e}", "\u{200f}", "\u{2060}", "\u{feff}"]

// Drops what nobody can see, and then composes accents and leaves one space between words.
fn tidy(typed: Str) -> Text {
  var visible: Text = typed
  for invisible in invisibles {
    if visible.contains(invisible) { visible = visible.replace(invisible, "") }
  }

  unicode.nfc(unicode.words(visible).join(" "))
}

// An actor or a location, in capitals as on a call sheet.
pub type Name { capitals: Text }

pub Name is Ordered

pub Name is Shown {
  fn text(self) -> Text { @capitals }
}

pub Name is FromText {
  misfit = "must be a name of 1 to 100 characters"

  fn read(text: Str) -> Name? {
    // In Turkish the capital of i is İ. Unicode's default rules already take ı to I.
    var capitals = unicode.nfc(unicode.upper(tidy(text).replace("i", "İ")))
    if capitals.char_count() > 2 * max_name_chars { return none }  // This bounds the loop.

    // Those rules lower İ to an i and a combining dot, which mustn't become a second dot.
    while capitals.contains("İ\u{307}") { capitals = capitals.replace("İ\u{307}", "İ") }
    if 1 <= capitals.char_count() <= max_name_chars { Name { capitals } } else { none }
  }
}

// One speech, as in "DEFNE: Gitme."
pub type Line { words: Text }

pub Line is Shown {
  fn text(self) -> Text { @words }
}

pub Line is FromText {
  misfit = "can't be blank"

  fn read(text: Str) -> Line? {
    words = tidy(text)
    if words.is_empty() { none } else { Line { words } }
  }
}
