// Names of devices that could be taken for each other.
import server/scenarios { CommandResult, read_file_bytes, run_command, write_file }
import ../main { expect_write, with_tool }

test "no table is written if a conflict could mean either of two devices" with scenarios {
  twin = each("Du\u{308}se", "Dü\u{ad}se", "Düse\u{a0}")
  with_tool(() => {
    write_file(
      "twins",
      """
        device Düse output 0 delay 0
        device {twin} output 1 delay 0
        device Greifer output 2 delay 0
        pulse {twin} 10 50
        pulse Greifer 20 60
        forbid Düse Greifer
        band 0 60
        """,
    )
    expect run_command("write twins out") == CommandResult {
      exit_code: 2,
      stderr: "camtab: twins:2: there's already a device named Düse\n",
    }

    expect read_file_bytes("out/0-60rpm.cam") is none
  })
}

const differs_in_alphabets = "and the two names differ only in letters of different alphabets"

test "no table is written if a conflict names a twin with a Cyrillic letter" with scenarios {
  expect_write(
    """
      # The third device's first letter is Cyrillic, here and in the forbid line.
      device glue output 0 delay 20
      device Presse output 1 delay 20
      device \u{420}resse output 2 delay 20
      pulse glue 10 50
      pulse Presse 40 90
      forbid glue \u{420}resse
      band 0 60
      """,
    "",
    exit_code: 2,
    stderr: "camtab: line.plan:4: there's already a device named Presse, {differs_in_alphabets}\n",
  )
}

test "names can be twins although neither mixes alphabets" with scenarios {
  expect_write(
    """
      # The first name is all Greek but for its digit, and the last is Latin.
      device \u{39a}\u{3a4}1 output 0 delay 20
      device glue output 1 delay 20
      device KT1 output 2 delay 20
      pulse glue 10 50
      band 0 60
      """,
    "",
    exit_code: 2,
    stderr: "camtab: line.plan:4: there's already a device named \u{39a}\u{3a4}1, {differs_in_alphabets}\n",
  )
}

test "letters of no one script count as one more alphabet" with scenarios {
  expect_write(
    """
      # The second name begins with a micro sign, which belongs to no one script.
      device uP output 0 delay 20
      device \u{b5}P output 1 delay 20
      pulse uP 10 50
      band 0 60
      """,
    "",
    exit_code: 2,
    stderr: "camtab: line.plan:3: there's already a device named uP, {differs_in_alphabets}\n",
  )
}

test "names that aren't twins may use or mix any alphabets" with scenarios {
  expect_write(
    """
      # No twins: the lengths differ, or a place differs within one alphabet, or in a digit.
      device Presse output 0 delay 20
      device Пресс output 1 delay 20
      device ΔP output 2 delay 20
      device DQ output 3 delay 20
      device Ventil1 output 4 delay 20
      device Ventill output 5 delay 20
      pulse Presse 10 50
      pulse Пресс 100 200
      forbid Presse Пресс
      band 0 60
      """,
    "0-60rpm.cam: 5 rows, devices within 3.6° of the plan\n",
  )
}
