import browser
import ./surface { Surface }

// Draws on every frame, and passes the seconds since the one before.
pub fn animate(canvas: HTMLCanvasElement, draw: fn(Surface, F64)) {
  await each_frame(seconds => {
    if Surface.of(canvas) is some(surface) { draw(surface, seconds) }
  })
}

pub fn each_frame(step: fn(F64)) {
  step(0.0)
  var last_frame = await Window.next_frame()
  loop {
    now = await Window.next_frame()

    // A hidden tab gets no frames, so a long gap counts as a short one.
    step(min(now - last_frame, 250.0) / 1000.0)
    last_frame = now
  }
}
