// A chart is laid out narrower on a phone, since scaling it down would make its text too small.
var window_width = Window.size().0

pub live is_narrow = @window_width < 560

// Returns the width to lay a chart out at, given what it would like.
pub fn fit(wanted: F64) -> F64 { min(wanted, F64(max(@window_width - 60, 280))) }

task follow_window {
  loop {
    await Window.wait_for(["resize"])
    @window_width = Window.size().0
  }
}
