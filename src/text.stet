// Text that people type.
import unicode

// Returns true if `text` is one line of at most `most` characters, and isn't blank. Marks that set
// the direction of text are allowed, since Arabic and Hebrew need them.
pub fn is_line(text: Str, most: Int) -> Bool {
  text.char_count() <= most
    and not unicode.trim(text).is_empty()
    and not text.char_list().any(c => Int(c) is 0..=0x1f | 0x7f..=0x9f)
}

expect is_line("حمى", 3) and not is_line("fever", 4)
expect not is_line(each("", " ", "\u{3000}", "a\nb", "a\u{0}"), 9)
