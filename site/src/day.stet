// The round of a day: raking in the morning, a tide, low water in the evening, and a storm at night
// that smooths the shore for the next.
import shading { smoothstep }

// The morning and the evening last this long after the last stroke of a rake.
pub table Phase | seconds: F32 {
  morning       | 6.0
  tide          | 58.0
  evening       | 26.0
  night         | 19.0
}

// The tide starts to go out when this much of it has passed.
const ebb = 0.68

pub type Day {
  pub readonly number: Int = 1,
  pub readonly phase: Phase = :morning,
  pub readonly seconds: F32 = 0,
}
  claim @seconds >= 0

pub fn Day.first() -> Day { Day {} }

pub fn Day.step(edit self, seconds: F32) {
  require seconds >= 0

  @seconds += seconds
  if @seconds < @phase.seconds { return }
  @begin(match @phase {
    :morning => :tide
    :tide => :evening
    :evening => :night
    :night => :morning
  })
}

fn Day.begin(edit self, phase: Phase) {
  if phase == :morning { @number += 1 }
  (@phase, @seconds) = (phase, 0)
}

pub fn Day.is_low_tide(self) -> Bool { @phase is :morning | :evening }

// Whether the tide is going out, or has gone out and left the evening.
pub fn Day.has_ebbed(self) -> Bool {
  claim if @phase != :tide { result == (@phase == :evening) }

  @phase == :evening or (@phase == :tide and @seconds > Phase.tide.seconds * ebb)
}

// The sea waits for whoever is raking, but once it has turned, it doesn't.
pub fn Day.hold(edit self) {
  if @is_low_tide() {
    @seconds = min(@seconds, @phase.seconds - Phase.morning.seconds)
  }
}

// These two only work at low tide, so the water never jumps.
pub fn Day.call_tide(edit self) {
  if @is_low_tide() { @begin(:tide) }
}

pub fn Day.call_storm(edit self) {
  if @is_low_tide() { @begin(:night) }
}

// From 0.0 to 1.0, how much of this phase has passed.
pub fn Day.progress(self) -> F32 { @seconds / @phase.seconds }

// How far the sea has come in, from 0.0 to 1.0.
pub fn Day.flood(self) -> F32 {
  match @phase {
    :morning | :evening => 0
    :tide => rise_and_fall(@progress(), 0.42, ebb)
    :night => rise_and_fall(@progress(), 0.36, 0.62)
  }
}

fn rise_and_fall(progress: F32, high_from: F32, high_until: F32) -> F32 {
  smoothstep(0, high_from, progress) * smoothstep(1, high_until, progress)
}
