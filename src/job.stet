// All that one run makes of a plan. It's worked out in full before anything is saved.
import ./cam_table { CamTable }
import ./chart
import ./plan { Plan }
import ./schedule { Schedule }

pub data OutputFile { name: Text, bytes: List<u8> }

// `summary` has a line for each band that has a table, and `refusals` one for each of the others.
pub type Job {
  pub readonly files: List<OutputFile> = [],
  pub readonly summary: Text = "",
  pub readonly refusals: List<Text> = [],
}

pub fn Job.new(plan: Plan) -> Job {
  var job = Job {}
  for band in plan.bands {
    schedule = Schedule.new(plan, band) catch refusal {
      job.refusals.push("no table for {band}: {refusal}")
      continue
    }

    job.add(schedule)
  }

  job
}

fn Job.add(edit self, schedule: Schedule) {
  written = CamTable.write(schedule)
  stem = "{schedule.band.slowest}-{schedule.band.fastest}rpm"
  @files.push(OutputFile { name: "{stem}.cam", bytes: written.bytes })
  svg = chart.draw(schedule, written.playback)
  @files.push(OutputFile { name: "{stem}.svg", bytes: svg.into_bytes() })

  tenths = schedule.tolerance()
  rows = written.row_count.with_noun("row", "rows")
  @summary.add("{stem}.cam: {rows}, devices within {tenths / 10}.{tenths % 10}° of the plan\n")
}
