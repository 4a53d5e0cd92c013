// How long the trial has been behind the mine. Catching up takes a good part of a frame, so it's
// only done now and then, and not at all while the mine is still.

const longest_lag = 0.4

pub type Lag { cuts_tried: Int = 0, seconds: F64 = 0 }

pub fn Lag.new() -> Lag { Lag {} }

// Call this on each frame, and catch up if it's true.
pub fn Lag.is_due(edit self, cuts_tried: Int, seconds: F64) -> Bool {
  if cuts_tried == @cuts_tried { return false }
  @seconds += seconds
  if @seconds < longest_lag { return false }
  self = Lag { cuts_tried }
  true
}

test "the trial catches up once after the last cut, within half a second" {
  var lag = Lag()
  expect not lag.is_due(0, 9)
  expect not lag.is_due(5, 0.25) and lag.is_due(8, 0.25)
  expect not lag.is_due(9, 0.25) and lag.is_due(9, 0.25)
  expect not lag.is_due(9, 9)
}
