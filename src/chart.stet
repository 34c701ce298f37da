// A band's timing chart, as SVG. One unit across is a tenth of a degree, with zero at x = 0.
import markup
import ./legacy { Playback }
import ./plan { Milliseconds, Plan }
import ./schedule { Schedule }
import ./shaft { Angle, Output, Rpm, steps_per_turn }
import ./timing { Action, Delay, step }
import ./track { Track }

const left_margin = 440
const right_margin = 100
const heading_height = 260
const lane_height = 370
const line_height = 60
const units_per_pixel = 3

const style: Html = """
  <style>
    text \{ font: 38px sans-serif; fill: #444 }
    .heading \{ font-size: 64px; font-weight: bold; fill: #111 }
    .name \{ font-size: 44px; font-weight: bold; fill: #111 }
    .label \{ text-anchor: end }
    .angle \{ text-anchor: middle }
    .grid \{ stroke: #d5d9de; stroke-width: 3 }
    .signal \{ fill: none; stroke: #111; stroke-width: 6 }
    .planned \{ fill: #9aa3ad }
    .slowest \{ fill: #2f7ed8 }
    .fastest \{ fill: #e8830c }
  </style>
  """

// The signals are drawn from the old reader's `playback`, so they show what's really in the table.
pub fn draw(schedule: Schedule, playback: Playback) -> Text {
  lanes = List.filled_by(
    schedule.tracks.size,
    i => lane(schedule.tracks[i], schedule.plan, playback, heading_height + i * lane_height),
  )
  lanes_end = heading_height + lanes.size * lane_height

  notes = conflict_notes(schedule.plan)
  note_lines: List<Html> = List.filled_by(notes.size, i => """
    <text x="0" y="{lanes_end + (i + 1) * line_height}">{notes[i]}</text>
    """)

  width = left_margin + steps_per_turn + right_margin
  height = lanes_end + (notes.size + 1) * line_height
  svg: Html = """
    <svg xmlns="http://www.w3.org/2000/svg" viewBox="{-left_margin} 0 {width} {height}" width="{width / units_per_pixel}">
    {style}
    <rect x="{-left_margin}" width="{width}" height="{height}" fill="white"/>
    <text class="heading" x="0" y="110">Cam timing for {playback.band.text()}</text>
    {scale()}
    {lanes}
    {note_lines}
    </svg>

    """

  svg.xml()
}

fn scale() -> List<Html> {
  var labels = List<Html>()
  for degree in 0..=360 by 30 {
    labels.push("""
      <text class="angle" x="{degree * 10}" y="{heading_height - 40}">{degree}°</text>
      """)
  }

  labels
}

fn lane(track: Track, plan: Plan, playback: Playback, top: Int) -> Html {
  device = track.device
  delays = "on after {milliseconds(device.delays.on)}, off after {milliseconds(device.delays.off)}"
  mark = if plan.leaves_out(device, track.band) { ", left out" } else { "" }
  planned = device.pulses.map(pulse => Stretch { start: pulse.on, end: pulse.on + pulse.length() })
  slowest = track.actions.map(action => stretch_at(action, track.band.slowest))
  fastest = track.actions.map(action => stretch_at(action, track.band.fastest))

  var grid = ""
  for angle in 0..=steps_per_turn by 300 { grid.add("M{angle} 75V335") }

  """
    <g transform="translate(0 {top})">
    <text x="0" y="52"><tspan class="name">{device.name}</tspan><tspan dx="30">output {device.output}, {delays}{mark}</tspan></text>
    <path class="grid" d="{grid}"/>
    <text class="label" x="-30" y="135">signal</text>
    <path class="signal" d="{waveform(playback, device.output)}"/>
    <text class="label" x="-30" y="210">planned</text>
    <path class="planned" d="{bars(planned, 178)}"/>
    <text class="label" x="-30" y="262">active at {track.band.slowest} rpm</text>
    <path class="slowest" d="{bars(slowest, 230)}"/>
    <text class="label" x="-30" y="314">active at {track.band.fastest} rpm</text>
    <path class="fastest" d="{bars(fastest, 282)}"/>
    </g>

    """
}

fn milliseconds(delay: Delay) -> Text {
  "{Milliseconds.units(delay).text().without_trailing_zeros()} ms"
}

fn waveform(playback: Playback, output: Output) -> Text {
  levels = playback.outputs.map(bits => if ((bits >> output) & 1) == 1 { 90 } else { 155 })
  var path = "M0 {levels[0]}"
  for angle in 1..steps_per_turn {
    if levels[angle] != levels[angle - 1] { path.add("H{angle}V{levels[angle]}") }
  }

  path + "H{steps_per_turn}"
}

// A part of the turn, in steps. `end` is past a full turn if it crosses zero.
data Stretch { start: Angle, end: Int }

// This rounds outward, so that even the briefest action has a width.
fn stretch_at(action: Action, rpm: Rpm) -> Stretch {
  start = action.start(rpm).floor_div(step)
  length = action.stop(rpm).ceil_div(step) - start
  angle = start.floor_mod(steps_per_turn)
  Stretch { start: angle, end: angle + length }
}

// A bar that runs off the right edge comes back in at the left.
fn bars(stretches: [Stretch], top: Int) -> Text {
  var path = ""
  for stretch in stretches {
    path.add(bar(stretch.start, min(stretch.end, steps_per_turn), top))
    if stretch.end > steps_per_turn { path.add(bar(0, stretch.end - steps_per_turn, top)) }
  }

  path
}

fn bar(left: Int, right: Int, top: Int) -> Text { "M{left} {top}H{right}v38H{left}z" }

fn conflict_notes(plan: Plan) -> List<Text> {
  plan.conflict_pairs().map(((i, j)) => {
    "{plan.devices[i].name} and {plan.devices[j].name} are never active together."
  })
}
