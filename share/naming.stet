// When two ages, teams or wells count as having the same name.
import unicode

// Two names have the same key if they differ only in case or spacing. Any run of white space counts
// as one space, as it does on a page.
pub fn key(name: Str) -> Text { unicode.name_key(unicode.words(name).join(" ")) }
