const name_characters = ascii_set("abcdefghijklmnopqrstuvwxyz0123456789_-")

// Each name has one spelling, so "Camera" can't pass for other equipment than "camera".
pub type Name = Text where is_name(it), "must be 1 to 64 of a-z, 0-9, _ and -"

fn is_name(text: Str) -> Bool {
  1 <= text.size <= 64 and text.bytes.all(byte => name_characters.has(byte))
}

expect is_name("star_tracker-2") and is_name("a".repeat(64))
expect not is_name(each("", "Camera", "a b", "a/b", "é", "a".repeat(65)))
