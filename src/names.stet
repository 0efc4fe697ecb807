// No two classmates, and no two classes, are given the same name. A name is checked only as it's
// given, since older data may have twins, whose other details can still be corrected.
import unicode

// Two names have the same key if they differ only in case, in how an accent was typed, or in the
// white space around and between their words.
pub fn key(name: Str) -> Text { unicode.words(unicode.name_key(name)).join(" ") }

// The names that a student or a class can't be given.
pub type TakenNames { keys: Set<Text> }

pub fn TakenNames.new(names: [Text]) -> TakenNames {
  TakenNames { keys: Set.of(names.map(name => key(name))) }
}

pub fn TakenNames.has(self, name: Str) -> Bool { @keys.has(key(name)) }

pub fn TakenNames.add(edit self, name: Str) { _ = @keys.add(key(name)) }
