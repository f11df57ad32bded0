type Word = late | miocene | late_miocene | paleocene

table spellings(word: Word) -> (Str, Str) {
  :late         => ("Late", "lATE")
  :miocene      => ("Miocene", "MIOCENE")
  :late_miocene => ("LateMiocene", "latemiocene")
  :paleocene    => ("Paléocène", "PALE\u{301}OCE\u{300}NE")
}

// Unicode's White_Space characters.
const spaces: List<Text> = [
  "\t", "\n", "\u{b}", "\u{c}", "\r", " ", "\u{85}", "\u{a0}", "\u{1680}", "\u{2000}", "\u{2001}",
  "\u{2002}", "\u{2003}", "\u{2004}", "\u{2005}", "\u{2006}", "\u{2007}", "\u{2008}", "\u{2009}",
  "\u{200a}", "\u{2028}", "\u{2029}", "\u{202f}", "\u{205f}", "\u{3000}",
]

type Space = Int where 0 <= it < 25

// A word, and the white space that follows it.
data Typed { word: Word, is_recased: Bool, space: Space, more_spaces: List<Space> }

fn written(name: [Typed]) -> Text {
  name
    .map(typed => {
      (usual, recased) = spellings(typed.word)
      gap = ([typed.space] + typed.more_spaces).map(space => spaces[space]).join("")
      "{if typed.is_recased { recased } else { usual }}{gap}"
    })
    .join("")
}

test "a name has the key of its words, however they're cased and spaced" (name: List<Typed>) {
  expect key(written(name)) == key(name.map(typed => spellings(typed.word).0).join(" "))
}

test "names with other words have other keys" (one: List<Typed>, other: List<Typed>) {
  has_same_words = one.map(typed => typed.word) == other.map(typed => typed.word)
  expect (key(written(one)) == key(written(other))) == has_same_words
}

expect key("Late Miocene") != key("LateMiocene")
