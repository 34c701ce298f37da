// The lines that `write` prints about the tables that it wrote.
import ./angle_set { FreeRun }
import ./pairing { Pair }
import ./shaft { Band, degrees }

// `deviation` is the "within" figure, in tenths of a degree. `without` names the devices left out.
pub data Accepted { band: Band, row_count: Size, deviation: Size, without: List<Text> }

pub Accepted is Shown {
  fn text(self) -> Text {
    rows = @row_count.with_noun("row", "rows")
    line = "{@band.file_stem()}.cam: {rows}, devices within {degrees(@deviation)}° of the plan"
    if @without.is_empty() { line } else { "{line}, without {@without.join(", ")}" }
  }
}

// Where to change between two tables. `safe` is none if their bands share no speed.
pub data Advice { pair: Pair, safe: FreeRun? }

pub Advice is Shown {
  fn text(self) -> Text {
    verdict = match @safe {
      none => "no speed in common"
      some(:whole_turn) => "safe at any angle"
      some(:nothing) => "no safe angle"
      some(:between(first, last)) => "safe from {degrees(first)}° to {degrees(last)}°"
    }

    "change between {@pair.earlier.file_stem()}.cam and {@pair.later.file_stem()}.cam: {verdict}"
  }
}

// A line for each band that has a table, and then one for each pair of tables.
pub fn summary(accepted: [Accepted], advice: [Advice]) -> Text {
  accepted.map(line => "{line}\n").join("") + advice.map(line => "{line}\n").join("")
}
