// The texts that people choose.

// What a definition is called, in paths and in other definitions.
pub type Name = Text where is_name(it), "must be 1 to 64 of a-z, 0-9, _ and -"

// A heading or a unit, which is only shown.
pub type Label = Text where 1 <= it.size <= 200

pub fn is_name(text: Str) -> Bool {
  1 <= text.size <= 64 and text.bytes.all(c => c is 'a'..='z' | '0'..='9' | '_' | '-')
}

expect is_name("dry_rock-2")
expect not is_name(each("", "Dry", "a b", "a/b", "a".repeat(65)))
