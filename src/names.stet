// The short texts that people give things.
import unicode

pub type Name = Text where is_name(it), "must be 1 to 100 characters on one line, and not blank"

fn is_name(text: Str) -> Bool {
  text.char_count() <= 100
    and not unicode.trim(text).is_empty()
    and not text.chars.any(char => char < ' ')
}

expect is_name("Café table") and is_name("é".repeat(100))
expect not is_name(each("", " ", "\u{a0}", "a\nb", "a\0"))
expect not is_name("a".repeat(101))
