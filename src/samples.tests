// The plans and helpers that the tests of several modules share.
import ./plan { Plan }
import ./schedule { Schedule }

// One device with one pulse. At 50 ms, it drifts 0.15° each way for each rpm of a band's width.
pub fn lone_glue(delays: Str = "delay 50") -> Text {
  "device glue output 0 {delays}\npulse glue 20 30\n"
}

// The glue drifts 0.03° each way for each rpm of a band's width. So it runs into the gripper in a
// band that's over 100 rpm wide, which matters once the two are forbidden to meet.
pub const close_pulses = """
  device glue output 0 delay 10
  device grip output 1 delay 0
  pulse glue 350 20
  pulse grip 23 90

  """

// Two conflicting devices with plenty of room between their pulses.
pub const distant_pulses = """
  device glue output 0 delay 20
  device grip output 1 delay 50
  pulse glue 345 25
  pulse grip 100 210
  forbid glue grip

  """

// For code that looks only at a plan's devices. The parser refuses a plan with no band, so this
// gives it one that's never used.
pub fn plan_of_devices(devices: Str) -> Plan { Plan.parse(devices + "\nband 0 0") }

// A Schedule borrows its plan, so it's passed on and not returned.
pub fn with_first_schedule<R: Owned, E>(text: Str, use: fn(Schedule) -> R fails E) -> R {
  plan = Plan.parse(text)
  use(Schedule.new(plan, plan.bands.keys()[0]))
}
