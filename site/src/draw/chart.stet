// The timeline's picture: a strip for each year, in the colors of its sky, with the sun's height.
import math { pi }
import ../rules/calendar { Tick, nearest_tick, ticks_per_year, year_of, years_watched }
import ../rules/record { Event }
import ../rules/track { Sample, between, each_backward_run }
import ../rules/vector { Vector }
import ./color { backward, evidence, handle, hex, mist, sunlight, white }
import ./daylight { Light }
import ./surface { Surface }

const left_margin = 48.0
const right_margin = 6.0
const gap = 4.0
const outline = hex(0x151932)

// The time that a point of the picture stands for. A point outside it gives the nearest.
pub fn tick_at(point: Vector, size: Vector) -> Tick {
  years = F64(years_watched)
  row = (point.y / size.y * years).floor().clamp(0.0, years - 1.0)
  along = (point.x - left_margin) / (size.x - left_margin - right_margin)

  // A year's very first instant belongs to the strip above.
  nearest_tick(row + along.clamp(1e-5, 1.0))
}

pub fn draw_chart(surface: Surface, track: [Sample], events: [Event], marks: [Event], now: Tick?) {
  for year in 1..=years_watched {
    strip = Strip { surface, year }
    strip.draw(between(track, (year - 1) * ticks_per_year, year * ticks_per_year))
  }

  for mark in marks { Strip { surface, year: year_of(mark.at) }.pin(mark.at) }
  for event in events { Strip { surface, year: year_of(event.at) }.mark(event) }
  if now is some(tick) { Strip { surface, year: year_of(tick) }.draw_cursor(tick) }
}

data Strip { surface: Surface, year: Int }

fn Strip.width(self) -> F64 { @surface.width - left_margin - right_margin }
fn Strip.height(self) -> F64 { @surface.height / F64(years_watched) - gap }
fn Strip.middle(self) -> F64 { (F64(@year) - 0.5) * (@height() + gap) }
fn Strip.top(self) -> F64 { @middle() - @height() / 2.0 }

fn Strip.x(self, tick: Tick) -> F64 {
  left_margin + @width() * (F64(tick) / F64(ticks_per_year) - F64(@year - 1))
}

fn Strip.curve(self, samples: [Sample]) -> List<Vector> {
  reach = @height() / 2.0 - 3.0
  samples.map(sample => Vector(@x(sample.at), @middle() - reach * sample.pose.sun_height()))
}

fn Strip.draw(self, samples: [Sample]) {
  @surface.label("Year {@year}", Vector(20.0, @middle()), mist)
  @surface.box(left_margin, @top(), @width(), @height(), hex(0x1f2446))
  for i in 1..samples.size {
    (from, to) = (@x(samples[i - 1].at).floor(), @x(samples[i].at).ceil())
    @surface.box(from, @top(), to - from, @height(), Light.at(samples[i].pose.sun_height()).middle)
  }

  @surface.box(left_margin, @middle(), @width(), 1.0, white.faded(0.2))
  @surface.line(@curve(samples), white.faded(0.9), width: 1.5)
  each_backward_run(samples, run => @surface.line(@curve(run), backward, width: 3.0))
}

// Evidence gets a pin, whose head is the diamond that it has in the list.
fn Strip.pin(self, tick: Tick) {
  head = Vector(@x(tick), @top() + 4.0)
  stem = [head, Vector(head.x, @top() + @height() - 2.0)]
  corners = List.filled_by(5, i => head + Vector.polar(5.0, F64(i) * pi / 2.0))
  @surface.line(stem, outline, width: 3.5)
  @surface.line(corners, outline, width: 2.0)
  @surface.line(stem, evidence, width: 1.5)
  @surface.polygon(corners, evidence)
}

// A sunrise is a triangle that points up, and a sunset is one that points down.
fn Strip.mark(self, event: Event) {
  if not event.is_crossing() { return }

  (tip, color) = if event.is_sunrise() { (-6.0, sunlight) } else { (6.0, white) }
  at = Vector(@x(event.at), @middle())
  corners = [
    Vector(0.0, tip),
    Vector(5.0, -tip / 2.0),
    Vector(-5.0, -tip / 2.0),
    Vector(0.0, tip),
  ].map(corner => at + corner)
  @surface.line(corners, outline, width: 2.0)
  @surface.polygon(corners, color)
}

fn Strip.draw_cursor(self, now: Tick) {
  @surface.box(@x(now) - 1.0, @top(), 2.0, @height(), handle)
}
