// What people may type. A form shows the message that follows each `where`.

pub type Name = Text
  where not it.is_blank() and it.char_count() <= 100, "Enter a name of up to 100 characters."

pub type Room = Text where it.char_count() <= 30, "Keep the room to 30 characters."

// What's written on the back of a calculator.
pub type Number = Int where 1 <= it <= 999_999, "A calculator's number is from 1 to 999999."

// Reads a number as someone might type it, such as "42" or "#042".
pub fn read_number(typed: Str) -> Number? { Number.of(try read_any_number(typed.trim())) }

// This takes one that's out of range too, so that a class list can tell "#0" from a name.
pub fn read_any_number(text: Str) -> Int? { (text.strip_prefix("#") else text).to_int() }
