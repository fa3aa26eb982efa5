// Compares names as a reader would.
import unicode

// Two names have the same key if they differ only in case, in the width of their letters or gaps,
// in their kind of dash, or in characters that don't show. Letters of different alphabets stay
// apart.
pub fn reading_key(name: Str) -> Text {
  var visible = ""
  for character in name.chars {
    if is_invisible(character) { continue }
    visible.push_char(if is_dash(character) { '-' } else { character })
  }

  plain = unicode.nfkc(visible)
  unicode.name_key(unicode.words(plain).join(" "))
}

// A tab or a line break shows as a gap.
fn is_invisible(character: Char) -> Bool {
  unicode.is_default_ignorable(character)
    or (unicode.category(character) is :control and not character.is_space())
}

const minus_sign: Char = '\u{2212}'

fn is_dash(character: Char) -> Bool {
  unicode.category(character) is :dash_punctuation or character == minus_sign
}
