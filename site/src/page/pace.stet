// How fast the festival runs.
import /site/src/planner/drivers { tick }
import ./question

pub table Pace | label: Str | times: F32 {
  paused       | "Pause"    | 0.0
  steady       | "1×"       | 1.0
  brisk        | "3×"       | 3.0
  headlong     | "8×"       | 8.0
}

// A hidden tab gets no frames, so only this much of a gap between two is counted.
const longest_frame_ms = 250.0

pub var chosen = Pace.steady

// The festival stands still while the player is being asked whether to discard it.
pub live current = if question.is_up { Pace.paused } else { @chosen }

pub fn choose(wanted: Pace) { @chosen = wanted }

// Turns the times of frames, in milliseconds, into ticks of the world. `unspent` is in seconds.
pub type Ticker { last_frame: F64, unspent: F32 }

// Starting half a tick in keeps rounding from giving one frame two ticks and the next none.
pub fn Ticker.new(now: F64) -> Ticker { Ticker { last_frame: now, unspent: tick / 2.0 } }

pub fn Ticker.ticks_until(edit self, now: F64, pace: Pace) -> Int {
  @unspent += F32(min(now - @last_frame, longest_frame_ms) / 1000.0) * pace.times
  @last_frame = now
  var ticks = 0
  while @unspent >= tick {
    @unspent -= tick
    ticks += 1
  }

  ticks
}
