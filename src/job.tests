import glue

// In the first band, the glue drifts into the gripper.
const sealer = """
  device glue output 0 delay 10
  device grip output 1 delay 0
  pulse glue 350 20
  pulse grip 23 90
  forbid glue grip
  band 0 400
  band 11 12
  band 1 11
  """

test "each band gets a refusal, or a table and a chart under its own name" {
  job = Job.new(Plan.parse(sealer))
  expect job.refused.map(refused => refused.band) == [Band { slowest: 0, fastest: 400 }]
  expect job.files.map(file => file.name)
    == ["11-12rpm.cam", "11-12rpm.svg", "1-11rpm.cam", "1-11rpm.svg"]
  expect job.files[1].bytes.contains("Cam timing for 11-12 rpm")
  expect job.files[3].bytes.contains("Cam timing for 1-11 rpm")
  expect job.summary() == """
    11-12rpm.cam: 5 rows, devices within 0.1° of the plan
    1-11rpm.cam: 5 rows, devices within 0.4° of the plan

    """
}

test "there's no job if the old reader refuses a later band's table" {
  plan = Plan.parse(sealer)
  Legacy.play.answer_next(Legacy.play(Job.new(plan).files[0].bytes))
  Legacy.play.answer_next(glue.LibraryError { message: "its checksum is wrong" })
  expect Job.new(plan) fails cam_table.Misread { reason: "its checksum is wrong" }
}
