// One device's signals for one speed band.
part proofs/track

import ./motion { Speed, at_rpm }
import ./overlap { always_acts, always_pauses, does_act, does_pause, starts, stops }
import ./plan { Device, has_separate_pulses }
import ./rules {
  begins, ends, is_in_band_or_still, is_joined, is_lost, keeps_its_pulses, runs_into,
}
import ./shaft { Band, Pulse }
import ./timing { Action, Delays, Unfit, is_on_time, is_timed_for, signal_for, signal_length }

pub type Track {
  pub readonly device: Device,
  pub readonly band: Band,
  pub readonly actions: List<Action>,
}
  // Each planned pulse has one signal, which makes the device act on time in the middle of the
  // band.
  claim @actions.size == @device.pulses.size
  claim every i, action in @actions {
    action.delays == @device.delays and is_on_time(action, @device.pulses[i], @band)
  }
  claim every i, action in @actions { is_timed_for(action, @device.pulses[i], @band) }

  // At no speed in the band is a pulse lost, or joined to another or to its own next turn.
  claim every action in @actions { does_act(action, @band) and always_acts(action, @band) }
  claim every i in 0..@actions.size { is_followed_by_pause(@actions, i, @band) }

pub spec fn is_followed_by_pause(actions: [Action], i: Int, band: Band) -> Bool {
  0 <= i < actions.size and every j, next in actions {
    always_pauses(
      actions[i],
      next,
      if i == j or next.signal.on < actions[i].signal.on { 1 } else { 0 },
      band,
    )
  }
}

pub data UnfitPulse { device: Text, pulse: Pulse, reason: Unfit }

pub UnfitPulse is Shown {
  fn text(self) -> Text {
    outcome = match @reason {
      :too_short => "is too short for its delays, and would be lost"
      :too_long => "has too short a pause after it for its delays, and would run into the next"
    }

    "the pulse {@pulse} of {@device} {outcome}"
  }
}

// Whether the pulse that's blamed is the device's, and has the fault that it's blamed for.
pub spec fn UnfitPulse.is_true_of(self, device: Device, band: Band) -> Bool {
  @device == device.name and device.pulses.has(@pulse) and match @reason {
    :too_short => is_lost(@pulse, device.delays, band)
    :too_long => is_joined(@pulse, device, band)
  }
}

pub fn Track.new(device: Device, band: Band) -> Track {
  proved require has_separate_pulses(device)

  claim succeeds == keeps_its_pulses(device, band)
  claim if fails unfit { unfit.is_true_of(device, band) }
  claim if succeeds { result.device == device and result.band == band }

  var actions = List<Action>()
  for pulse in device.pulses {
    proof unfit_signal_is_a_fault(pulse, device.delays, band)
    signal = signal_for(pulse, device.delays, band) catch reason {
      fail UnfitPulse { device: device.name, pulse, reason }
    }

    action = Action { signal, delays: device.delays }
    proof acts_unless_lost(action, pulse, band)
    if not does_act(action, band) {
      fail UnfitPulse { device: device.name, pulse, reason: :too_short }
    }

    actions.push(action)
  }

  for i, pulse in device.pulses {
    proof pauses_unless_joined(actions, i, device, band)
    if not has_pause_after(actions, i, band) {
      fail UnfitPulse { device: device.name, pulse, reason: :too_long }
    }
  }

  Track { device, band, actions }
}

fn has_pause_after(actions: [Action], i: Size, band: Band) -> Bool {
  require i < actions.size

  claim result == is_followed_by_pause(actions, i, band)

  action = actions[i]
  for j, next in actions {
    lap = if i == j or next.signal.on < action.signal.on { 1 } else { 0 }
    if not does_pause(action, next, lap, band) { return false }
  }

  true
}
