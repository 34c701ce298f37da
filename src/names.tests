// These tests go through the parser, which is where twins are refused.
import ./plan { InvalidPlan, Plan }

// Each of these is one character. Only a letter has an alphabet here, though Unicode gives the
// Arabic digit and the Devanagari vowel sign a script too.
table Glyph    | text: Str | alphabet: Str {
  latin_e      | "e"       | "Latin"
  latin_o      | "o"       | "Latin"
  latin_u      | "u"       | "Latin"
  capital_u    | "U"       | "Latin"
  cyrillic_e   | "\u{435}" | "Cyrillic"
  cyrillic_zhe | "\u{436}" | "Cyrillic"
  greek_o      | "\u{3bf}" | "Greek"
  greek_mu     | "\u{3bc}" | "Greek"
  micro_sign   | "\u{b5}"  | "Common"
  han_water    | "水"      | "Han"
  zero         | "0"       | ""
  two          | "2"       | ""
  raised_two   | "²"       | ""
  arabic_five  | "\u{665}" | ""
  vowel_sign   | "\u{93f}" | ""
  diaeresis    | "\u{308}" | ""
  acute        | "\u{301}" | ""
}

table Accent | glyphs: List<Glyph> {
  plain      | []
  diaeresis  | [:diaeresis]
  acute      | [:acute]
}

// What a person sees as one letter.
data Letter { glyph: Glyph, accent: Accent }

fn Letter.glyphs(self) -> List<Glyph> { [@glyph] + @accent.glyphs }

table Blank        | text: Str {
  nothing          | ""
  soft_hyphen      | "\u{ad}"
  no_break_space   | "\u{a0}"
  narrow_space     | "\u{202f}"
  zero_width_space | "\u{200b}"
  byte_order_mark  | "\u{feff}"
  emoji_selector   | "\u{fe0f}"
}

// A letter can be typed whole or in parts, and followed by something that leaves no ink.
data Keys { is_whole: Bool, after: Blank }

// A name of up to three letters. A program that composes it also joins accents across them.
data Typing { keys: [Keys; 3], is_composed: Bool }

fn Typing.name(self, letters: [Letter]) -> Text {
  var name = ""
  for i, letter in letters {
    parts = letter.glyphs().map(glyph => glyph.text).join("")
    name.add(if @keys[i].is_whole { unicode.nfc(parts) } else { parts })
    name.add(@keys[i].after.text)
  }

  if @is_composed { unicode.nfc(name) } else { name }
}

// Declares a device for each of the two names, and checks the answer against the rule in README.md.
fn expect_as_ruled(first: [Letter], second: [Letter], typing: [Typing; 2]) {
  (xs, ys) = (first.flat_map(it => it.glyphs()), second.flat_map(it => it.glyphs()))
  is_twin = xs.size == ys.size and every i, x in xs {
    x == ys[i] or (x.alphabet != "" and ys[i].alphabet != "" and x.alphabet != ys[i].alphabet)
  }

  (earlier, later) = (typing[0].name(first), typing[1].name(second))
  above =
    "band 0 60\ndevice {earlier} output 0 delay 0\ndevice somewhere_between output 1 delay 0\n"
  text = above + "device {later} output 2 delay 0"
  if is_twin {
    why = if xs == ys {
      ""
    } else {
      ", and the two names differ only in letters of different alphabets"
    }

    expect Plan.parse(text) fails InvalidPlan { line: 4, reason }
      and reason == "there's already a device named {earlier}{why}"
  } else {
    expect Plan.parse(text) succeeds
  }

  // A longer name is no twin, whichever comes first.
  if xs.size == ys.size {
    expect Plan.parse(above + "device {later}e output 2 delay 0") succeeds
    expect Plan.parse("device {later}e output 2 delay 0\n" + above) succeeds
  }
}

// One place in two names. They mostly agree, or few names would come close to being twins.
type Place =
  | same(Letter)
  | other_glyph(Letter, Glyph)
  | other_accent(Letter, Accent)
  | differs(Letter, Letter)

table Place.letters(self) -> (Letter, Letter) {
  :same(letter)                 => (letter, letter)
  :other_glyph(letter, glyph)   => (letter, Letter { ..letter, glyph })
  :other_accent(letter, accent) => (letter, Letter { ..letter, accent })
  :differs(a, b)                => (a, b)
}

test "a second device is refused just when each difference is between letters of two alphabets" (
  places: [Place; 3],
  typing: [Typing; 2],
) {
  first = places.map(place => place.letters().0)
  second = places.map(place => place.letters().1)
  for size in 1..=3 {
    expect_as_ruled(first[..size], second[..size], typing)

    // The first name again, but typed as the second is.
    expect_as_ruled(first[..size], first[..size], typing)
  }
}

test "the same holds for every two letters, one typed whole and the other in parts" {
  letters = Glyph.all.flat_map(glyph => Accent.all.map(accent => Letter { glyph, accent }))
  whole = Typing { keys: [Keys { is_whole: true, after: :nothing }; 3], is_composed: false }
  in_parts = Typing { ..whole, keys: [Keys { is_whole: false, after: :nothing }; 3] }
  for a in letters {
    for b in letters { expect_as_ruled([a], [b], [whole, in_parts]) }
  }
}

fn with_devices(first: Str, second: Str) -> Plan {
  Plan.parse("device {first} output 0 delay 0\ndevice {second} output 1 delay 0\nband 0 60")
}

test "an accent counts as a character of its own, however it's typed" {
  (latin, cyrillic) = (each("\u{eb}", "e\u{308}"), each("\u{451}", "\u{435}\u{308}"))
  expect with_devices(latin, cyrillic) fails InvalidPlan { line: 2, .. }

  // Unicode has one character for a Latin e with an acute, but none for a Cyrillic one.
  expect with_devices("\u{e9}", "\u{435}\u{301}") fails InvalidPlan { line: 2, .. }

  // These differ in an accent too.
  expect with_devices(each("e", "\u{e9}"), cyrillic) succeeds
}
