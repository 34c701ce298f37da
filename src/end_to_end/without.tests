// Bands that leave devices out. safe_angles.tests has the changes to and from them.
import server/scenarios
import ../main { expect_write }
import ../samples { distant_pulses }

test "a band can leave out a device" with scenarios {
  expect_write(distant_pulses + "band 0 20 without glue\nband 30 60\n", """
    0-20rpm.cam: 3 rows, devices within 3.0° of the plan, without glue
    30-60rpm.cam: 5 rows, devices within 4.5° of the plan
    change between 0-20rpm.cam and 30-60rpm.cam: no speed in common

    """)
}

test "a band can leave out every device, and they're named in order of declaration" with scenarios {
  expect_write(
    distant_pulses + "band 0 10 without grip glue\n",
    "0-10rpm.cam: 1 row, devices within 0.0° of the plan, without glue, grip\n",
  )
}

test "a conflict only refuses the bands that have both devices" with scenarios {
  expect_write(
    """
      device glue output 0 delay 100
      device grip output 1 delay 10
      pulse glue 20 95
      pulse grip 100 210
      forbid glue grip
      band 0 40 without glue
      band 50 90
      """,
    "0-40rpm.cam: 3 rows, devices within 1.2° of the plan, without glue\n",
    exit_code: 1,
    stderr: "camtab: no table for 50-90 rpm: glue (20.0-95.0) and grip (100.0-210.0) would be active together at about 79.3 rpm\n",
  )
}

test "a device that's left out can't get its band refused, but the others can" with scenarios {
  expect_write(
    """
      device glue output 0 on-delay 100 off-delay 0
      device grip output 1 delay 10
      pulse glue 20 22
      pulse grip 100 210
      tolerance glue 0
      tolerance grip 1.2
      band 0 40 without glue
      band 50 100 without glue
      """,
    "0-40rpm.cam: 3 rows, devices within 1.2° of the plan, without glue\n",
    exit_code: 1,
    stderr: "camtab: no table for 50-100 rpm: grip would be 1.5° off, and its tolerance is 1.2°\n",
  )
}

test "a mistake after without makes a bad plan" with scenarios {
  (bands, message) = each(
    ("band 0 20 without Glue", "6: no device above this line is named Glue"),
    ("band 0 20 without glue glue", "6: glue is left out twice"),
    ("band 0 20\nband 0 20 without glue", "7: there's already a band 0-20 rpm"),
  )

  expect_write(
    "{distant_pulses}{bands}\n",
    "",
    exit_code: 2,
    stderr: "camtab: line.plan:{message}\n",
  )
}
