// The browser's own slider, made to obey the hand.
//
// The browser moves a slider as soon as it's pressed, and goes on until it's let go, even while the
// page scrolls or once the drag is canceled. It doesn't say what moved it. So this notes where each
// value came from, and the hand decides whether a pointer's values count.
import browser
import ../hand { Handle }

// A pointer's latest value is kept in case its press turns out to be a tap.
type Source = keys | pointer(latest: Int?)

// `on.set` is for a key or a tap, and `on.pull` is for a drag.
pub view Slider(handle: Handle, current: Int, on.set: Int, on.pull: Int, ...input) {
  var source = Source.keys
  live is_held = hand.held == handle

  fn press(event: PointerEvent) {
    @source = :pointer(none)
    _ = hand.grab(event, handle)
  }

  // A finger that lands while another is scrolling has no pointer events.
  fn land(touch: TouchEvent) {
    if @source == :keys { @source = :pointer(none) }
    hand.land(touch)
  }

  fn slide(to: Int) {
    if @source == :keys {
      on.set(to)
    } else if @is_held {
      @source = :pointer(to)
      on.pull(to)
    }
  }

  fn lift(event: PointerEvent) {
    if @is_held and hand.may_scroll and @source is :pointer(some(to)) { on.set(to) }
    _ = hand.release(event, :throw)
    return_to_keys()
  }

  // A finger that scrolls has no pointerup, and nor has a button that's let go in another window.
  fn return_to_keys() {
    if not @is_held { @source = :keys }
  }

  <input
    type="range"
    ...
    value={current}
    on.input={slide(value)}
    on.pointerdown={press(event)}
    on.pointermove={_ = hand.follow(event, :throw)}
    on.pointerup={lift(event)}
    on.touchend={return_to_keys()}
    on.touchcancel={return_to_keys()}
    on.keydown={if event.key != "Escape" { return_to_keys() }}
    on.mount={element.on_touchstart(touch => land(touch), passive: false)}
  />
}
