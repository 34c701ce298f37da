// Which names of devices could be taken for each other.
import unicode

// If two devices had such names, a reader might not see which of them a `forbid` was about.
pub fn are_twins(a: Str, b: Str) -> Bool {
  claim if a == b { result }

  (xs, ys) = (visible_chars(a), visible_chars(b))
  xs.size == ys.size
    and every i in 0..xs.size { xs[i] == ys[i] or differ_in_alphabet(xs[i], ys[i]) }
}

// A name without its blank characters, and with each accent as a character of its own.
pub fn visible_chars(name: Str) -> List<Char> {
  var visible = ""
  for c in name.chars {
    if not c.is_space() and not unicode.is_default_ignorable(c) { visible.push_char(c) }
  }

  unicode.nfd(visible).char_list()
}

fn differ_in_alphabet(a: Char, b: Char) -> Bool {
  unicode.is_letter(a) and unicode.is_letter(b) and unicode.script(a) != unicode.script(b)
}
