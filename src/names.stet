// Judges a name or an address by what a reader would see of it. Each is kept as it was typed.
import unicode
import ../share/correspondent { Correspondent }

// Case and unseen characters don't count, and any run of white space is one space.
pub fn are_same(one: Str, other: Str) -> Bool { key(one) == key(other) }

// Two correspondents who have the same identity are one person.
pub type Identity = (Text, Text)

pub fn identity(who: Correspondent) -> Identity { (key(who.name), key(who.address)) }

pub fn has_letter_or_digit(name: Str) -> Bool {
  visible(name).chars.any(char => unicode.is_letter(char) or unicode.is_digit(char))
}

// Unseen characters go first, since one may be between two spaces, or a letter and its accent.
pub fn key(name: Str) -> Text { unicode.name_key(unicode.words(visible(name)).join(" ")) }

fn visible(name: Str) -> Text {
  var kept = ""
  for char in name.chars {
    if not unicode.is_default_ignorable(char) { kept.push_char(char) }
  }

  kept
}
