fn name(typed: Str) -> Text? { Name.read(typed).map(found => "{found}") }

test "a name is put in capitals by Turkish rules" {
  expect name(each("İpek Işık", " ipek  ışık ", "İPEK IŞIK", "I\u{307}pek Is\u{327}ık"))
    == "İPEK IŞIK"
  expect name("Sıla") != name("Sila")
}

test "an i with its dot typed as an accent is still an i" { expect name("i\u{307}pek") == "İPEK" }

// Only I is left out, since Unicode's default rules lower it to another Turkish letter.
test "each capital reads the same when it's lowered or decomposed" {
  capital = "{each("ABCÇDEFGĞHİJKLMNOÖPQRSŞTUÜVWXYZÂÎÛ".char_list())}"
  typed = each(capital, unicode.lower(capital))
  expect name(each(typed, unicode.nfd(typed))) == capital
}

test "a name has 1 to 100 characters" {
  expect name(each("", " \u{a0}")) is none and name("ş".repeat(101)) is none
  expect name("ş".repeat(100)) is not none
}

test "a line keeps its case and punctuation, but not its spacing" {
  expect Line.read(" Gitme,\n  Go\u{308}ksu. ") == Line.read("Gitme, Göksu.")
  expect Line.read(each("GİTME.", "Gitme?")) != Line.read("Gitme.")
  expect Line.read(" ") is none
}

test "an invisible character makes no difference, wherever it's pasted" {
  typed = each("", " ", "i\u{307}pek  Is\u{327}ık", "Gitme, Göksu.").char_list()
  invisible = each('\u{ad}', '\u{200b}', '\u{200e}', '\u{200f}', '\u{2060}', '\u{feff}')
  at = each(0..=typed.size)
  plain = typed.map(c => "{c}").join("")
  pasted = (typed[..at] + [invisible] + typed[at..]).map(c => "{c}").join("")
  expect Name.read(pasted) == Name.read(plain) and Line.read(pasted) == Line.read(plain)
}

test "what's saved reads back the same" (typed: Text) {
  if Name.read(typed) is some(found) { expect Name.read("{found}") == found }
  if Line.read(typed) is some(found) { expect Line.read("{found}") == found }
}
