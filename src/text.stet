// Text that people type.
import unicode

// Returns true if `text` is one line of at most `most` characters, and isn't blank. Marks that set
// the direction of text are allowed, since Arabic and Hebrew need them.
pub fn is_line(text: Str, most: Int) -> Bool {
  text.char_count() <= most
    and not as_read(text).is_empty()
    and not text.char_list().any(c => Int(c) is 0..=0x1f | 0x7f..=0x9f | 0x2028 | 0x2029)
}

expect is_line("حمى", 3) and not is_line("fever", 4)
expect not is_line(each("", " ", "\u{3000}", "a\nb", "a\u{0}"), 9)

// Terms that read the same have the same key. Pasted text often has marks that can't be seen, and
// spaces of other kinds. Keys are stored, so a change to this needs a migration.
pub fn lookup_key(term: Str) -> Text { unicode.name_key(as_read(term)) }

// Returns the words that a reader sees, with one plain space between them.
fn as_read(text: Str) -> Text {
  var seen = ""
  for c in text.chars {
    if not unicode.is_default_ignorable(c) { seen.push_char(c) }
  }

  unicode.words(seen).join(" ")
}

// Returns true for the shape of a BCP 47 tag, without asking whether the language exists.
pub fn is_language_tag(tag: Str) -> Bool {
  (language, _) = tag.cut('-')
  tag.size <= 35
    and 2 <= language.size <= 3
    and language.bytes.all(b => b.is_letter())
    and tag.split('-').all(part => {
      1 <= part.size <= 8 and part.bytes.all(b => b.is_letter() or b.is_digit())
    })
}

expect is_language_tag(each("en", "yue", "pt-BR", "zh-Hant-TW", "es-419"))
expect not is_language_tag(each("", "e", "english", "en-", "en_GB", "-en", "e1", "én"))
