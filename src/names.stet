const name_characters = ascii_set("abcdefghijklmnopqrstuvwxyz0123456789-_.")

// Names a step, a host, a process or a setting. There's one way to spell each, which is safe in a
// path or a log line.
pub type Name = Text
  where is_name(it),
    "must be 1 to 64 of a-z, 0-9, '-', '_' and '.', starting with a letter or a digit"

fn is_name(text: Str) -> Bool {
  text.get(0) is some('a'..='z' | '0'..='9')
    and text.size <= 64
    and text.bytes.all(byte => name_characters.has(byte))
}

expect is_name("web-1.eu_west") and is_name("a".repeat(64))
expect not is_name(each("", "..", "Web", "a b", "é", "a".repeat(65)))
