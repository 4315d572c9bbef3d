// A chart is laid out narrower on a phone, since scaling it down would make its text too small.
var window_width = Window.size().0

pub live chart_width = F64((@window_width - 60).clamp(280, 560))

task follow_window {
  loop {
    await Window.wait_for(["resize"])
    @window_width = Window.size().0
  }
}
