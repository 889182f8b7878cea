// Text that people type.
import unicode

// Returns true if `text` is one line of at most `most` characters, and isn't blank. Marks that set
// the direction of text are allowed, since Arabic and Hebrew need them.
pub fn is_line(text: Str, most: Int) -> Bool {
  text.char_count() <= most
    and not as_read(text).is_empty()
    and not text.char_list().any(c => Int(c) is 0..=0x1f | 0x7f..=0x9f | 0x2028 | 0x2029)
}

expect is_line("حمى", 3) and not is_line("fever", 4)
expect not is_line(each("", " ", "\u{3000}", "a\nb", "a\u{0}"), 9)

// Terms that read the same have the same key. Pasted text often has marks that can't be seen, and
// spaces and signs that a keyboard lacks. Keys are stored, so a change to this needs a migration.
pub fn lookup_key(term: Str) -> Text {
  var key = "", is_on_i = false
  for c in unicode.nfd(unicode.name_key(as_read(term))).chars {
    // In lower case, İ is an i and a dot above, which comes after any marks below.
    if is_on_i and c == '\u{307}' { continue }
    typed = as_typed(c)
    is_on_i = typed == 'i' or (is_on_i and c is '\u{316}'..='\u{33c}')
    key.push_char(typed)
  }

  unicode.nfc(key)
}

expect lookup_key(each("i", "I", "ı", "İ", "I\u{307}", "Ｉ")) == "i"
expect lookup_key(each("'", "‘", "’", "\u{2bc}", "＇")) == "'"
expect lookup_key("！～") == "!~" and lookup_key("｟²ż") == "｟²ż"

fn as_typed(c: Char) -> Char {
  match c {
    '\u{2018}' | '\u{2019}' | '\u{2bc}' => '\''
    '\u{ff01}'..='\u{ff5e}' => Char(u32(Int(c) - 0xfee0))  // the full-width forms of ! to ~
    'ı' => 'i'
    else => c
  }
}

// Returns the words that a reader sees, with one plain space between them.
fn as_read(text: Str) -> Text {
  var seen = ""
  for c in text.chars {
    if not unicode.is_default_ignorable(c) { seen.push_char(c) }
  }

  unicode.words(seen).join(" ")
}

// Returns true for the shape of a BCP 47 tag, without asking whether the language exists.
pub fn is_language_tag(tag: Str) -> Bool {
  (language, _) = tag.cut('-')
  tag.size <= 35
    and 2 <= language.size <= 3
    and language.bytes.all(b => b.is_letter())
    and tag.split('-').all(part => {
      1 <= part.size <= 8 and part.bytes.all(b => b.is_letter() or b.is_digit())
    })
}

expect is_language_tag(each("en", "yue", "pt-BR", "zh-Hant-TW", "es-419"))
expect not is_language_tag(each("", "e", "english", "en-", "en_GB", "-en", "e1", "én"))
