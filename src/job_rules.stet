// What a whole run has to make of a plan. Only claims use this.
part proofs/job_rules

import ./change_rules { safety_by_angle, share_a_speed }
import ./job { Job, OutputFile }
import ./legacy { Legacy }
import ./pair_rules { are_pairs_by_hand, are_picked_pairs, comes_before }
import ./pairing { Pair }
import ./pick_rules { are_picked, covers, is_dead_end }
import ./plan { Plan }
import ./report { Accepted, Advice }
import ./rules { gets_a_table, is_deviation }
import ./shaft { Band, Speeds }
import ./table_rules { row_angles, table_for, turn_for }

pub spec fn file_name(band: Band, extension: [u8]) -> [u8] {
  signed_decimal(band.slowest) + "-" + signed_decimal(band.fastest) + "rpm." + extension
}

// Each of `bands` has its table and then its chart, and there's no other file.
pub spec fn are_files_for(files: [OutputFile], plan: Plan, bands: [Band]) -> Bool {
  files.size == 2 * bands.size and every i, band in bands {
    files[2 * i].name == file_name(band, "cam")
      and files[2 * i].bytes == table_for(plan, band)
      and files[2 * i + 1].name == file_name(band, "svg")
  }
}

pub spec fn accepted_bands(plan: Plan, bands: [Band]) -> List<Band> {
  bands.filter(band => gets_a_table(plan, band))
}

// Whether `bands` are just the ones that should get tables, in order.
pub spec fn are_table_bands(bands: [Band], plan: Plan) -> Bool {
  match plan.speeds {
    none => bands == accepted_bands(plan, plan.bands.keys())
    some(speeds) => are_picked(bands, plan, speeds)
  }
}

// Whether tables for `bands` are all that the plan asks for.
pub spec fn is_complete(bands: [Band], plan: Plan) -> Bool {
  match plan.speeds {
    none => plan.bands.all(band => gets_a_table(plan, band))
    some(speeds) => covers(bands, speeds.lowest, speeds.highest)
  }
}

pub spec fn table_bands(job: Job) -> List<Band> { job.accepted.map(accepted => accepted.band) }

// Whether all that a table's line says is true of that table.
pub spec fn is_true_line(accepted: Accepted, plan: Plan) -> Bool {
  accepted.row_count == row_angles(turn_for(plan, accepted.band)).size
    and is_deviation(accepted.deviation, plan, accepted.band)
    and accepted.without
      == plan.devices
        .filter(device => plan.leaves_out(device, accepted.band))
        .map(device => device.name)
}

// Each of `bands` is either accepted or refused, once and in order, and what's said of it is true.
pub spec fn answers(job: Job, plan: Plan, bands: [Band]) -> Bool {
  are_files_for(job.files, plan, accepted_bands(plan, bands))
    and job.accepted.map(accepted => accepted.band) == accepted_bands(plan, bands)
    and job.refused.map(refused => refused.band)
      == bands.filter(band => not gets_a_table(plan, band))
    and job.accepted.all(accepted => is_true_line(accepted, plan))
    and job.refused.all(refused => refused.reason.is_true_of(plan, refused.band))
}

pub spec fn is_true_advice(line: Advice, plan: Plan) -> Bool {
  opaque

  (a, b) = (line.pair.earlier, line.pair.later)
  match line.safe {
    none => not share_a_speed(a, b)
    some(run) => share_a_speed(a, b) and run.is_longest_in(safety_by_angle(plan, a, b))
  }
}

// Just the right pairs of `bands` have advice, in order, and it's all true.
pub spec fn is_advice_for(advice: [Advice], plan: Plan, bands: [Band]) -> Bool {
  pairs = advice.map(line => line.pair)
  advice.all(line => is_true_advice(line, plan))
    and if plan.speeds is none {
      are_pairs_by_hand(pairs, bands)
    } else {
      are_picked_pairs(pairs, bands)
    }
}

pub spec fn is_about(line: Advice, a: Band, b: Band) -> Bool {
  (line.pair.earlier == a and line.pair.later == b)
    or (line.pair.earlier == b and line.pair.later == a)
}

// Whichever two of `bands` the controller can change between, the fitter has one line for them.
pub spec fn covers_every_change(advice: [Advice], bands: [Band]) -> Bool {
  every a in bands {
    every b in bands {
      if a != b and share_a_speed(a, b) { advice.count(line => is_about(line, a, b)) == 1 }
    }
  }
}

// Where a line says "no speed in common", none of `bands` has any of the speeds between its two.
pub spec fn has_only_real_holes(advice: [Advice], bands: [Band]) -> Bool {
  every line in advice {
    if line.safe is none {
      every band in bands {
        band.fastest <= line.pair.earlier.fastest or band.slowest >= line.pair.later.slowest
      }
    }
  }
}

// Whether the old reader has played this band's table back as the right band and signals.
pub spec fn was_verified(plan: Plan, band: Band) -> Bool {
  any Legacy.play(bytes) returned playback {
    bytes == table_for(plan, band)
      and playback.band == band
      and playback.outputs == turn_for(plan, band)
  }
}

// What holds of any run, however its bands were chosen.
pub spec fn is_right_for(job: Job, plan: Plan) -> Bool {
  bands = table_bands(job)
  are_table_bands(bands, plan)
    and are_files_for(job.files, plan, bands)
    and is_advice_for(job.advice, plan, bands)
    and job.refused.is_empty() == is_complete(bands, plan)
    and every accepted in job.accepted { is_true_line(accepted, plan) }
}

pub spec fn is_verified(job: Job, plan: Plan) -> Bool {
  every accepted in job.accepted { was_verified(plan, accepted.band) }
}

pub spec fn stops_at_a_dead_end(job: Job, plan: Plan, speeds: Speeds) -> Bool {
  job.refused.size <= 1
    and every refused in job.refused { is_dead_end(refused, table_bands(job).last(), plan, speeds) }
}

// Whoever loads a table by its name gets that band's own, and only if the band is accepted.
pub proof fn a_name_can_be_trusted(files: [OutputFile], plan: Plan, bands: [Band], band: Band) {
  require are_table_bands(bands, plan), are_files_for(files, plan, bands)

  spec is_asked_for = if plan.speeds is none { plan.bands.has(band) } else { bands.has(band) }
  claim files.any(file => file.name == file_name(band, "cam"))
    == (is_asked_for and gets_a_table(plan, band))
  claim every file in files {
    if file.name == file_name(band, "cam") { file.bytes == table_for(plan, band) }
  }

  // No two bands share a name, and no chart has a table's.
  prove every i, file in files {
    (file.name == file_name(band, "cam")) == (i % 2 == 0 and bands[i / 2] == band)
  }

  prove bands.has(band) == (is_asked_for and gets_a_table(plan, band))
}
