// The ticks in each of the first `count` frames.
fn ticks_in_frames(count: Size, milliseconds_apart: F64, is_slow: Bool) -> List<Int> {
  var time = Timekeeper(0)
  List.filled_by(count, k => time.stride_to(F64(k) * milliseconds_apart, is_slow).ticks)
}

test "after the first frame's tick, there are 30 a second at any frame rate, or 6 in slow motion" {
  (count, milliseconds_apart) = each((145, 7.0), (64, 16.0), (13, 85.0))
  expect ticks_in_frames(count, milliseconds_apart, false).sum() == 1 + 30
  expect ticks_in_frames(count, milliseconds_apart, true).sum() == 1 + 6
}

test "a slow machine has three ticks to a frame, and never owes the rest" {
  expect ticks_in_frames(4, 5000, false) == [1, 3, 3, 3]
}

test "what's left of a tick is carried over, until one is wanted at once" {
  var time = Timekeeper(0)
  expect time.stride_to(25, false) == Stride { ticks: 1, seconds: 0.025, ahead: 0.75 }
  expect time.stride_to(50, false) == Stride { ticks: 1, seconds: 0.025, ahead: 0.5 }
  expect time.stride_to(50, false).ticks == 0
  time.tick_soon()
  expect time.stride_to(50, false) == Stride { ticks: 1, seconds: 0, ahead: 0 }
}
