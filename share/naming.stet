// The names of ages, teams and wells, and when two count as the same.
import unicode

pub type Name = Text
  where not it.is_blank() and it.char_count() <= 60, "Enter a name of up to 60 characters."

// Two names have the same key if they differ only in case or spacing. Any run of white space counts
// as one space, as it does on a page.
pub fn key(name: Str) -> Text { unicode.name_key(unicode.words(name).join(" ")) }
