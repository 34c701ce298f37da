import ./cam_table { CamTable }
import ./samples { with_first_schedule }
import ./shaft { Band, Pulse }
import ./timing { advance }

fn chart_for(text: Str) -> Text {
  with_first_schedule(text, schedule => draw(schedule, CamTable.write(schedule).playback))
}

// 10 ms are 3 degrees at the slowest speed, 6 in the middle and 9 at the fastest.
const two_lanes = """
  device glue output 9 delay 10
  device grip output 1 on-delay 0 off-delay 0.25
  pulse glue 1 20
  pulse grip 90 180
  forbid grip glue
  band 50 150
  """

test "a lane shows the signal, the plan, and the device at both ends of the band" {
  expect chart_for(two_lanes).contains(
    each(
      `class="signal" d="M0 90H140V155H3550V90H3600"`,
      `class="planned" d="M10 178H200v38H10z"`,
      `class="slowest" d="M3580 230H3600v38H3580zM0 230H170v38H0z"`,
      `class="fastest" d="M40 282H230v38H40z"`,
      `class="signal" d="M0 155H900V90H1798V155H3600"`,
    )
  )
}

test "a chart names its band, the delays and the conflicts" {
  expect chart_for(two_lanes).contains(
    each(
      ">Cam timing for 50-150 rpm<",
      ">output 1, on after 0 ms, off after 0.25 ms<",
      ">active at 150 rpm<",
      ">grip and glue are never active together.<",
    )
  )
}

test "conflicts are listed in order of declaration, each with its lower output first" {
  svg = chart_for("""
    device c output 7 delay 0
    device a output 2 delay 0
    device d output 9 delay 0
    device b output 4 delay 0
    forbid b a
    forbid d b
    forbid c a
    forbid c d
    band 0 60
    """)
  notes = svg.split('>').filter_map(text => text.strip_suffix(" are never active together.</text"))
  expect notes == ["c and d", "a and c", "a and b", "b and d"]
}

test "a name can't break the chart" {
  svg = chart_for(two_lanes.replace("glue", "<Düse&Co>"))
  expect svg.contains("&lt;Düse&amp;Co&gt;") and not svg.contains("<Düse")
}

// The bars of each path of this class, from the top lane down, as their left and right edges.
fn bars_in(svg: Str, class: Str) -> List<List<(Int, Int)>> {
  var lanes = List<List<(Int, Int)>>()
  for line in svg.lines() {
    path = line.cut_text("class=\"{class}\" d=\"").1 else continue
    lanes.push(path.split('M').filter_map(piece => {
      (left, rest) = piece.cut(' ')
      right = (try (try rest).cut('H').1).cut('v').0
      (try left.to_int(), try right.to_int())
    }))
  }

  lanes
}

test "a device that's left out keeps its lane, with no pulses, and only that is marked" {
  idle = "device idle output 2 delay 0\n"
  svg = chart_for(idle + two_lanes + " without glue")
  expect svg.contains(">output 9, on after 10 ms, off after 10 ms, left out<")
  expect svg.replace(", left out", "") == chart_for(idle + two_lanes.replace("pulse glue 1 20", ""))
  expect svg.count("left out") == 1
  expect bars_in(svg, each("planned", "slowest", "fastest")).map(bars => bars.size) == [0, 0, 1]
}

test "every device has a lane, whose bars cover just the steps in which it's ever active" (
  devices: [(Pulse, Delay); 16],
  band: Band,
) {
  var text = "band {band.slowest} {band.fastest}\n"
  for output, (pulse, delay) in devices {
    text.add("device d{output} output {output} delay {delay}e-3\n")
    text.add("pulse d{output} {pulse.on}e-1 {pulse.off}e-1\n")
  }

  svg = chart_for(text)
  for (class, rpm) in [("slowest", band.slowest), ("fastest", band.fastest)] {
    lanes = bars_in(svg, class)
    expect lanes.size == 16
    for output, (pulse, delay) in devices {
      // In microdegrees, of which a step has 100,000.
      start = (pulse.on - advance(delay, band)) * 100_000 + 6 * rpm * delay
      first = start.floor_div(100_000).floor_mod(3600)
      end = first + pulse.length() + if start % 100_000 == 0 { 0 } else { 1 }
      expected: List<(Int, Int)> = if end <= 3600 {
        [(first, end)]
      } else {
        [(first, 3600), (0, end - 3600)]
      }

      expect lanes[output] == expected
    }
  }
}
