// What a file's name and a reviewer's reason may be.
import unicode

// A name goes into a download's header, so it's kept to characters that are safe there.
pub type FileName = Text
  where 1 <= it.size <= 100 and it.bytes.all(byte => name_bytes.has(byte)),
    "must be 1 to 100 letters, digits, dots, dashes or underscores"

const name_bytes = ascii_set_where(c => c is 'a'..='z' | 'A'..='Z' | '0'..='9' | '.' | '-' | '_')

// Earlier versions' data: a reason that they saved may have only letters that are blank. That's why
// this looser type is stored, though every request has to give a NewReason.
pub type StoredReason = Text
  where it.char_count() <= 4_000 and it.chars.any(c => unicode.is_letter(c)),
    "must be words, of up to 4,000 characters"

pub type NewReason = StoredReason where has_visible_letter(it), "must have a letter that shows"

// Unicode's letters include the Hangul fillers, which it says to ignore, and the full and half
// blanks of Egyptian hieroglyphs.
pub fn has_visible_letter(text: Str) -> Bool {
  text.chars.any(c => {
    unicode.is_letter(c)
      and not unicode.is_default_ignorable(c)
      and c is not '\u{13441}' | '\u{13442}'
  })
}
