// What the page says about a throw, before it and while it plays out.
import ../rules/calendar { date }
import ../rules/orbit { Loss }
import ../rules/planet { Planet, sundial }
import ../rules/record { Event, Sight }
import ../rules/throw { Throw }

// The sliders and the report both give a throw in these words.
pub fn speed_reading(throw: Throw) -> Text { "{(F64(throw.speed) / 10.0).to_fixed(1)} km/s" }
pub fn heading_reading(throw: Throw) -> Text { "{throw.heading}°" }

pub fn about_throw(throw: Throw) -> Text {
  "Thrown at {speed_reading(throw)}, heading {heading_reading(throw)}."
}

pub fn describe(sight: Sight) -> Text {
  match sight {
    :sunrise(side) => "Sunrise in the {side.name}"
    :sunset(side) => "Sunset in the {side.name}"
    :noon_begins => "Noon begins"
    :noon_ends => "Noon ends"
    :turn(toward) => "The sun stops and turns {toward.name}"
  }
}

// The pins on the strips, for a screen reader.
pub fn about_marks(marks: [Event]) -> Text? {
  if marks.is_empty() { return none }
  "Marked as evidence: {marks.map(mark => date(mark.at)).join("; ")}."
}

pub table loss_report(loss: Loss) -> Str {
  :escapes   => "The planet escaped"
  :hits_star => "The planet hit the star"
}

pub table loss_warning(loss: Loss) -> Str {
  :escapes   => "This throw would escape"
  :hits_star => "This throw would hit the star"
}

pub table loss_advice(loss: Loss) -> Str {
  :escapes   => "Throw it more gently, to keep it within the star's reach."
  :hits_star => "Give it more sideways speed, so that it falls past the star."
}

pub fn forecast(planet: Planet) -> Text {
  [first, second, ..] = planet.turns()
    else return "This sun will never turn back. For that, the planet has to swing round the star faster than it spins, but only for part of the year."

  (from, to) = (sundial(planet.sun_angle(first.at)), sundial(planet.sun_angle(second.at)))
  pink = if planet.spin_sets_drift() {
    "The sun runs backward where the path is pink."
  } else {
    "Below one turn a year, the sun runs backward on the slow part of the orbit, where the path is pink."
  }

  "{pink} Its first turns are at {from} and {to} on the sundial."
}
