// When two students' or two classes' names count as the same.
import unicode

// Two names have the same key if they differ only in case, in how an accent was typed, or in the
// white space around and between their words.
pub fn key(name: Str) -> Text { unicode.words(unicode.name_key(name)).join(" ") }
