// Turns the browser's frames, which come when they like, into the world's steady ticks.
import ./lamp { ticks_per_second }

// A slow machine runs the world slowly, and doesn't fall ever further behind.
const most_ticks_per_frame = 3.0

const slow_pace = 0.2

// Frames are timed in milliseconds. The first always has a tick, so that there's a dish to draw.
pub type Timekeeper { last_frame: F64, ticks_due: F64 = 1 }

// How far the world moves on in one frame. `ahead` is the part of a tick that's left over.
pub data Stride { ticks: Int, seconds: F32, ahead: F32 }

pub fn Timekeeper.new(now: F64) -> Timekeeper { Timekeeper { last_frame: now } }

pub fn Timekeeper.stride_to(edit self, now: F64, is_slow: Bool) -> Stride {
  pace = if is_slow { slow_pace } else { 1.0 }
  passed = min((now - @last_frame) / 1000 * ticks_per_second * pace, most_ticks_per_frame)
  due = @ticks_due + passed
  (@last_frame, @ticks_due) = (now, due - due.floor())
  Stride {
    ticks: due.to_int_clamped(),
    seconds: F32(passed) / ticks_per_second,
    ahead: F32(@ticks_due),
  }
}

// The next frame has a tick, however soon it comes.
pub fn Timekeeper.tick_soon(edit self) { @ticks_due = 1 }
