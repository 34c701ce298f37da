// All that one run makes of a plan. It's worked out in full before anything is saved.
part proofs/job

import ./angle_set { FreeRun }
import ./cam_table { CamTable }
import ./change_rules { safety_by_angle, share_a_speed }
import ./changeover { safe_angles }
import ./chart
import ./legacy { Legacy }
import ./pair_rules { are_pairs_by_hand, are_picked_pairs, comes_before }
import ./pairing { Pair, pairs_by_hand, picked_pairs }
import ./pick_rules { are_picked, covers }
import ./picker { is_dead_end, pick_bands }
import ./plan { Plan }
import ./rules { gets_a_table, is_deviation, is_safe }
import ./schedule { Refused, Schedule }
import ./shaft { Band, Speeds, degrees }
import ./table_rules { row_angles, table_for, turn_for }

pub data OutputFile { name: Text, bytes: List<u8> }

// `deviation` is the "within" figure, in tenths of a degree. `without` names the devices left out.
pub data Accepted { band: Band, row_count: Size, deviation: Size, without: List<Text> }

pub Accepted is Shown {
  fn text(self) -> Text {
    rows = @row_count.with_noun("row", "rows")
    line = "{@band.file_stem()}.cam: {rows}, devices within {degrees(@deviation)}° of the plan"
    if @without.is_empty() { line } else { "{line}, without {@without.join(", ")}" }
  }
}

// Where to change between two tables. `safe` is none if their bands share no speed.
pub data Advice { pair: Pair, safe: FreeRun? }

pub Advice is Shown {
  fn text(self) -> Text {
    verdict = match @safe {
      none => "no speed in common"
      some(:whole_turn) => "safe at any angle"
      some(:nothing) => "no safe angle"
      some(:between(first, last)) => "safe from {degrees(first)}° to {degrees(last)}°"
    }

    "change between {@pair.earlier.file_stem()}.cam and {@pair.later.file_stem()}.cam: {verdict}"
  }
}

pub type Job {
  pub readonly files: List<OutputFile> = [],
  pub readonly accepted: List<Accepted> = [],
  pub readonly refused: List<Refused> = [],
  pub readonly advice: List<Advice> = [],
}

pub spec fn file_name(band: Band, extension: [u8]) -> [u8] {
  signed_decimal(band.slowest) + "-" + signed_decimal(band.fastest) + "rpm." + extension
}

// Each of `bands` has its table and then its chart, and there's no other file.
pub spec fn are_files_for(files: [OutputFile], plan: Plan, bands: [Band]) -> Bool {
  files.size == 2 * bands.size and every i, band in bands {
    files[2 * i].name == file_name(band, "cam")
      and files[2 * i].bytes == table_for(plan, band)
      and files[2 * i + 1].name == file_name(band, "svg")
  }
}

pub spec fn accepted_bands(plan: Plan, bands: [Band]) -> List<Band> {
  bands.filter(band => gets_a_table(plan, band))
}

// Whether `bands` are just the ones that should get tables, in order.
pub spec fn are_table_bands(bands: [Band], plan: Plan) -> Bool {
  match plan.speeds {
    none => bands == accepted_bands(plan, plan.bands.keys())
    some(speeds) => are_picked(bands, plan, speeds)
  }
}

// Whether tables for `bands` are all that the plan asks for.
pub spec fn is_complete(bands: [Band], plan: Plan) -> Bool {
  match plan.speeds {
    none => plan.bands.all(band => gets_a_table(plan, band))
    some(speeds) => covers(bands, speeds.lowest, speeds.highest)
  }
}

pub spec fn Job.table_bands(self) -> List<Band> { @accepted.map(accepted => accepted.band) }

pub spec fn Accepted.is_true_of(self, plan: Plan) -> Bool {
  @row_count == row_angles(turn_for(plan, @band)).size
    and is_deviation(@deviation, plan, @band)
    and @without
      == plan.devices.filter(device => plan.leaves_out(device, @band)).map(device => device.name)
}

// Each of `bands` is either accepted or refused, once and in order, and what's said of it is true.
pub spec fn Job.answers(self, plan: Plan, bands: [Band]) -> Bool {
  are_files_for(@files, plan, accepted_bands(plan, bands))
    and @accepted.map(accepted => accepted.band) == accepted_bands(plan, bands)
    and @refused.map(refused => refused.band) == bands.filter(band => not gets_a_table(plan, band))
    and @accepted.all(accepted => accepted.is_true_of(plan))
    and @refused.all(refused => refused.reason.is_true_of(plan, refused.band))
}

pub spec fn Advice.is_true_of(self, plan: Plan) -> Bool {
  opaque

  match @safe {
    none => not share_a_speed(@pair.earlier, @pair.later)
    some(run) => share_a_speed(@pair.earlier, @pair.later)
      and run.is_longest_in(safety_by_angle(plan, @pair.earlier, @pair.later))
  }
}

// Just the right pairs of `bands` have advice, in order, and it's all true.
pub spec fn is_advice_for(advice: [Advice], plan: Plan, bands: [Band]) -> Bool {
  pairs = advice.map(line => line.pair)
  advice.all(line => line.is_true_of(plan))
    and if plan.speeds is none {
      are_pairs_by_hand(pairs, bands)
    } else {
      are_picked_pairs(pairs, bands)
    }
}

pub spec fn Advice.is_about(self, a: Band, b: Band) -> Bool {
  (@pair.earlier == a and @pair.later == b) or (@pair.earlier == b and @pair.later == a)
}

// Whichever two of `bands` the controller can change between, the fitter has one line for them.
pub spec fn covers_every_change(advice: [Advice], bands: [Band]) -> Bool {
  every a in bands {
    every b in bands {
      if a != b and share_a_speed(a, b) { advice.count(line => line.is_about(a, b)) == 1 }
    }
  }
}

// Where a line says "no speed in common", none of `bands` has any of the speeds between its two.
pub spec fn has_only_real_holes(advice: [Advice], bands: [Band]) -> Bool {
  every line in advice {
    if line.safe is none {
      every band in bands {
        band.fastest <= line.pair.earlier.fastest or band.slowest >= line.pair.later.slowest
      }
    }
  }
}

// Whether the old reader has played this band's table back as the right band and signals.
pub spec fn was_verified(plan: Plan, band: Band) -> Bool {
  any Legacy.play(bytes) returned playback {
    bytes == table_for(plan, band)
      and playback.band == band
      and playback.outputs == turn_for(plan, band)
  }
}

// What holds of any run, however its bands were chosen.
pub spec fn Job.is_right_for(self, plan: Plan) -> Bool {
  bands = @table_bands()
  are_table_bands(bands, plan)
    and are_files_for(@files, plan, bands)
    and is_advice_for(@advice, plan, bands)
    and @refused.is_empty() == is_complete(bands, plan)
    and every accepted in @accepted { accepted.is_true_of(plan) }
}

pub spec fn Job.is_verified(self, plan: Plan) -> Bool {
  every accepted in @accepted { was_verified(plan, accepted.band) }
}

pub spec fn Job.stops_at_a_dead_end(self, plan: Plan, speeds: Speeds) -> Bool {
  @refused.size <= 1
    and every refused in @refused { is_dead_end(refused, @table_bands().last(), plan, speeds) }
}

pub fn Job.new(plan: Plan) -> Job {
  claim if succeeds { result.is_right_for(plan) and result.is_verified(plan) }

  // Each band that's written by hand gets an answer. Picking refuses one band at most.
  claim if succeeds {
    match plan.speeds {
      none => result.answers(plan, plan.bands.keys())
      some(speeds) => result.stops_at_a_dead_end(plan, speeds)
    }
  }

  // No band that's written by hand takes away the advice for a change between two others.
  claim if succeeds and plan.speeds is none {
    bands = result.table_bands()
    covers_every_change(result.advice, bands) and has_only_real_holes(result.advice, bands)
  } by {
    no_change_is_missed(result.advice, plan, result.table_bands())
  }

  claim if fails { CamTable.write failed _ }

  match plan.speeds {
    none => Job.by_hand(plan)
    some(speeds) => Job.picked(plan, speeds)
  }
}

fn Job.by_hand(plan: Plan) -> Job {
  proved require plan.speeds is none

  claim if succeeds { result.is_right_for(plan) and result.is_verified(plan) }
  claim if succeeds { result.answers(plan, plan.bands.keys()) }
  claim if fails { CamTable.write failed _ }

  var job = Job.for_bands(plan, plan.bands.keys())
  bands = job.accepted.map(accepted => accepted.band)
  proof accepted_bands_are_distinct(plan, plan.bands.keys())
  job.advice = advice_for(plan, pairs_by_hand(bands))
  job
}

fn Job.picked(plan: Plan, speeds: Speeds) -> Job {
  proved require plan.speeds == speeds

  claim if succeeds { result.is_right_for(plan) and result.is_verified(plan) }
  claim if succeeds { result.stops_at_a_dead_end(plan, speeds) }
  claim if fails { CamTable.write failed _ }

  picked = pick_bands(plan, speeds)
  proof pick_rules.picked_bands_leave_no_gap(picked.bands, plan, speeds)
  prove accepted_bands(plan, picked.bands) == picked.bands
  var job = Job.for_bands(plan, picked.bands)
  job.advice = advice_for(plan, picked_pairs(picked.bands))
  if picked.refused is some(refused) { job.refused.push(refused) }
  job
}

// A table or a refusal for each band, with no advice yet.
fn Job.for_bands(plan: Plan, bands: [Band]) -> Job {
  claim if succeeds { result.answers(plan, bands) and result.is_verified(plan) }
  claim if fails { CamTable.write failed _ }

  var job = Job {}
  for i, band in bands {
    invariant job.answers(plan, bands[..i])
    invariant job.is_verified(plan)

    schedule = Schedule.new(plan, band) catch reason {
      job.refused.push(Refused { band, reason })
      continue
    }

    job.add(schedule)
  }

  job
}

fn advice_for(plan: Plan, pairs: [Pair]) -> List<Advice> {
  proved require every pair in pairs { is_safe(plan, pair.earlier) and is_safe(plan, pair.later) }

  claim result.map(line => line.pair) == pairs
  claim every line in result { line.is_true_of(plan) }

  pairs.map(pair => Advice { pair, safe: safe_angles(plan, pair.earlier, pair.later) })
}

fn Job.add(edit self, schedule: Schedule) {
  spec plan = schedule.plan
  spec band = schedule.band
  claim if succeeds {
    @files.size == (old @files).size + 2
      and (old @files).is_prefix_of(@files)
      and are_files_for(@files[(old @files).size..], plan, [band])
  }

  claim if succeeds {
    @accepted.last() is some(added)
      and @accepted == old @accepted + [added]
      and added.band == band
      and added.is_true_of(plan)
  }

  claim if succeeds { was_verified(plan, band) }

  written = CamTable.write(schedule)
  @files.push(OutputFile { name: "{schedule.band.file_stem()}.cam", bytes: written.bytes })
  svg = chart.draw(schedule, written.playback)
  @files.push(OutputFile { name: "{schedule.band.file_stem()}.svg", bytes: svg.into_bytes() })
  @accepted.push(Accepted {
    band: schedule.band,
    row_count: written.row_count,
    deviation: schedule.deviation(),
    without: schedule.plan.names_left_out(schedule.band),
  })
}

// A line for each band that has a table, and then one for each pair of tables.
pub fn Job.summary(self) -> Text {
  @accepted.map(accepted => "{accepted}\n").join("") + @advice.map(advice => "{advice}\n").join("")
}

// Whoever loads a table by its name gets that band's own, and only if the band is accepted.
pub proof fn a_name_can_be_trusted(files: [OutputFile], plan: Plan, bands: [Band], band: Band) {
  require are_table_bands(bands, plan), are_files_for(files, plan, bands)

  spec is_asked_for = if plan.speeds is none { plan.bands.has(band) } else { bands.has(band) }
  claim files.any(file => file.name == file_name(band, "cam"))
    == (is_asked_for and gets_a_table(plan, band))
  claim every file in files {
    if file.name == file_name(band, "cam") { file.bytes == table_for(plan, band) }
  }

  // No two bands share a name, and no chart has a table's.
  prove every i, file in files {
    (file.name == file_name(band, "cam")) == (i % 2 == 0 and bands[i / 2] == band)
  }

  prove bands.has(band) == (is_asked_for and gets_a_table(plan, band))
}
