// All that one run makes of a plan. It's worked out in full before anything is saved.
import ./cam_table { CamTable }
import ./changeover { safe_angles }
import ./chart
import ./job_rules {
  accepted_bands, answers, are_files_for, covers_every_change, has_only_real_holes, is_right_for,
  is_true_advice, is_true_line, is_verified, stops_at_a_dead_end, table_bands, was_verified,
}
import ./pairing { Pair, pairs_by_hand, picked_pairs }
import ./pick_rules
import ./picker { pick_bands }
import ./plan { Plan }
import ./report { Accepted, Advice }
import ./rules { is_safe }
import ./schedule { Refused, Schedule }
import ./shaft { Band, Speeds }

pub data OutputFile { name: Text, bytes: List<u8> }

pub type Job {
  pub readonly files: List<OutputFile> = [],
  pub readonly accepted: List<Accepted> = [],
  pub readonly refused: List<Refused> = [],
  pub readonly advice: List<Advice> = [],
}

pub fn Job.new(plan: Plan) -> Job {
  claim if succeeds { is_right_for(result, plan) and is_verified(result, plan) }

  // Each band that's written by hand gets an answer. Picking refuses one band at most.
  claim if succeeds {
    match plan.speeds {
      none => answers(result, plan, plan.bands.keys())
      some(speeds) => stops_at_a_dead_end(result, plan, speeds)
    }
  }

  // No band that's written by hand takes away the advice for a change between two others.
  claim if succeeds and plan.speeds is none {
    bands = table_bands(result)
    covers_every_change(result.advice, bands) and has_only_real_holes(result.advice, bands)
  } by {
    job_rules.no_change_is_missed(result.advice, plan, table_bands(result))
  }

  claim if fails { CamTable.write failed _ }

  match plan.speeds {
    none => Job.by_hand(plan)
    some(speeds) => Job.picked(plan, speeds)
  }
}

fn Job.by_hand(plan: Plan) -> Job {
  proved require plan.speeds is none

  claim if succeeds { is_right_for(result, plan) and is_verified(result, plan) }
  claim if succeeds { answers(result, plan, plan.bands.keys()) }
  claim if fails { CamTable.write failed _ }

  var job = Job.for_bands(plan, plan.bands.keys())
  bands = job.accepted.map(accepted => accepted.band)
  proof job_rules.accepted_bands_are_distinct(plan, plan.bands.keys())
  job.advice = advice_for(plan, pairs_by_hand(bands))
  job
}

fn Job.picked(plan: Plan, speeds: Speeds) -> Job {
  proved require plan.speeds == speeds

  claim if succeeds { is_right_for(result, plan) and is_verified(result, plan) }
  claim if succeeds { stops_at_a_dead_end(result, plan, speeds) }
  claim if fails { CamTable.write failed _ }

  picked = pick_bands(plan, speeds)
  proof pick_rules.picked_bands_leave_no_gap(picked.bands, plan, speeds)
  prove accepted_bands(plan, picked.bands) == picked.bands
  var job = Job.for_bands(plan, picked.bands)
  job.advice = advice_for(plan, picked_pairs(picked.bands))
  if picked.refused is some(refused) { job.refused.push(refused) }
  job
}

// A table or a refusal for each band, with no advice yet.
fn Job.for_bands(plan: Plan, bands: [Band]) -> Job {
  claim if succeeds { answers(result, plan, bands) and is_verified(result, plan) }
  claim if fails { CamTable.write failed _ }

  var job = Job {}
  for i, band in bands {
    invariant answers(job, plan, bands[..i])
    invariant is_verified(job, plan)

    schedule = Schedule.new(plan, band) catch reason {
      job.refused.push(Refused { band, reason })
      continue
    }

    job.add(schedule)
  }

  job
}

fn advice_for(plan: Plan, pairs: [Pair]) -> List<Advice> {
  proved require every pair in pairs { is_safe(plan, pair.earlier) and is_safe(plan, pair.later) }

  claim result.map(line => line.pair) == pairs
  claim every line in result { is_true_advice(line, plan) }

  pairs.map(pair => Advice { pair, safe: safe_angles(plan, pair.earlier, pair.later) })
}

fn Job.add(edit self, schedule: Schedule) {
  spec plan = schedule.plan
  spec band = schedule.band
  claim if succeeds {
    @files.size == (old @files).size + 2
      and (old @files).is_prefix_of(@files)
      and are_files_for(@files[(old @files).size..], plan, [band])
  }

  claim if succeeds {
    @accepted.last() is some(added)
      and @accepted == old @accepted + [added]
      and added.band == band
      and is_true_line(added, plan)
  }

  claim if succeeds { was_verified(plan, band) }

  written = CamTable.write(schedule)
  @files.push(OutputFile { name: "{schedule.band.file_stem()}.cam", bytes: written.bytes })
  svg = chart.draw(schedule, written.playback)
  @files.push(OutputFile { name: "{schedule.band.file_stem()}.svg", bytes: svg.into_bytes() })
  @accepted.push(Accepted {
    band: schedule.band,
    row_count: written.row_count,
    deviation: schedule.deviation(),
    without: schedule.plan.names_left_out(schedule.band),
  })
}
