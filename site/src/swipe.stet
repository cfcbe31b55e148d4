// Telling a finger that's scrolling the page from one that's dragging something sideways.
import ./rules/vector { Vector }

// A browser decides whether to scroll once a finger has gone 8 to 15 pixels, and reports the wobble
// before that as moves. By this distance, it has taken any finger that it's going to.
const deciding_distance = 16.0

pub type Swipe = too_short | up_or_down | sideways

// `travel` is from where the finger landed to where it is now.
pub fn Swipe.of(travel: Vector) -> Swipe {
  if travel.length() < deciding_distance { return :too_short }
  if travel.x.abs() > travel.y.abs() { :sideways } else { :up_or_down }
}

pub fn can_scroll(event: PointerEvent) -> Bool { event.touch or event.pen }
