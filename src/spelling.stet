// Tells when two names are one name that's written in two ways.
import unicode

fn key(name: Str) -> Text {
  var visible = ""
  for c in name.chars {
    if not c.is_space() and not unicode.is_default_ignorable(c) { visible.push_char(c) }
  }

  unicode.name_key(unicode.nfkc(visible))
}

// They differ at most in case, in how their letters are encoded, or in characters that don't show.
pub fn look_alike(a: Str, b: Str) -> Bool { key(a) == key(b) }

expect not look_alike("tax", "tax2")
expect not look_alike("impot", "imp\u{f4}t")
