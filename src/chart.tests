import ./cam_table { CamTable }

fn chart_for(text: Str) -> Text {
  plan = Plan.parse(text)
  schedule = Schedule.new(plan, plan.bands.keys()[0])
  draw(schedule, CamTable.write(schedule).playback)
}

// 10 ms are 3 degrees at the slowest speed, 6 in the middle and 9 at the fastest.
const sealer = """
  device glue output 9 delay 10
  device grip output 1 on-delay 0 off-delay 0.25
  pulse glue 1 20
  pulse grip 90 180
  forbid grip glue
  band 50 150
  """

test "a lane shows the signal, the plan, and the device at both ends of the band" {
  expect chart_for(sealer).contains(
    each(
      `class="signal" d="M0 90H140V155H3550V90H3600"`,
      `class="planned" d="M10 178H200v38H10z"`,
      `class="slowest" d="M3580 230H3600v38H3580zM0 230H170v38H0z"`,
      `class="fastest" d="M40 282H230v38H40z"`,
      `class="signal" d="M0 155H900V90H1798V155H3600"`,
    )
  )
}

test "a chart names its band, the delays and the conflicts" {
  expect chart_for(sealer).contains(
    each(
      ">Cam timing for 50-150 rpm<",
      ">output 1, on after 0 ms, off after 0.25 ms<",
      ">active at 150 rpm<",
      ">grip and glue are never active together.<",
    )
  )
}

test "a name can't break the chart" {
  svg = chart_for(sealer.replace("glue", "<Düse&Co>"))
  expect svg.contains("&lt;Düse&amp;Co&gt;") and not svg.contains("<Düse")
}
