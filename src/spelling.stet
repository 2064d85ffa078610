// Tells when two names are one name that's written in two ways.
import unicode
import ./failures { Refused }

fn key(name: Str) -> Text {
  var visible = ""
  for c in name.chars {
    if not c.is_space() and not unicode.is_default_ignorable(c) { visible.push_char(c) }
  }

  merge_turkish_i(unicode.name_key(unicode.nfkc(visible)))
}

const dot_above = '\u{307}'

// Turkish pairs i with İ, and ı with I, so all four count as one letter. In small letters, İ is an
// i with a dot above it, which may come after another accent.
fn merge_turkish_i(small: Str) -> Text {
  var merged = "", is_on_i = false
  for c in unicode.nfd(small).chars {
    if unicode.category(c) != :nonspacing_mark { is_on_i = c is 'i' | 'ı' }
    if is_on_i and c == dot_above { continue }
    merged.push_char(if c == 'ı' { 'i' } else { c })
  }

  merged
}

// They differ at most in case, in how their letters are encoded, or in characters that don't show.
pub fn look_alike(a: Str, b: Str) -> Bool { key(a) == key(b) }

// A new name that only looks like another would charge a deduction twice, or pay someone twice.
pub fn refuse_second_spelling(known: [Text], names: [Text]) {
  claim succeeds == every name in names {
    known.has(name) or every other in names { other == name or not look_alike(other, name) }
  }

  old_names = Set.of(known)
  added = names.filter(name => not old_names.has(name))
  if added.is_empty() { return }

  spellings = names.group_by(name => key(name))
  for name in reverse added {
    twin = spellings[key(name)].first_where(other => other != name) else continue
    fail Refused {
      message: "\"{name}\" would be a second \"{twin}\": check capitals, accents and hidden characters",
    }
  }
}

expect not look_alike("tax", "tax2")
expect not look_alike("impot", "imp\u{f4}t")
