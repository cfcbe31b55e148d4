// The part of space that the orbit's picture shows.
import ../rules/throw { Throw, start }
import ../rules/vector { Vector }

// The length of the throw's arrow for a speed of 1.
pub const arrow_scale = 0.6

const margin = 34.0

pub data Camera { low: Vector, high: Vector }

// Takes in the star, the planet's whole path and the throw's arrow.
pub fn Camera.framing(throw: Throw, path: [Vector]) -> Camera {
  var camera = Camera { low: Vector(-0.7, -0.7), high: Vector(1.2, 0.7) }
  for point in path + [arrow_tip(throw)] {
    camera.low = Vector(min(camera.low.x, point.x), min(camera.low.y, point.y))
    camera.high = Vector(max(camera.high.x, point.x), max(camera.high.y, point.y))
  }

  camera
}

pub fn arrow_tip(throw: Throw) -> Vector { start + throw.velocity() * arrow_scale }

pub fn Camera.glide(edit self, target: Camera, seconds: F64) {
  amount = 1.0 - (-7.0 * seconds).exp()
  @low += (target.low - @low) * amount
  @high += (target.high - @high) * amount
}

// Converts between space and a canvas, where y points down. `origin` is the star's pixel.
pub data Lens { origin: Vector, scale: F64 }

pub fn Camera.lens(self, size: Vector) -> Lens {
  (extent, middle) = (@high - @low, (@high + @low) / 2.0)
  scale = max(min((size.x - 2.0 * margin) / extent.x, (size.y - 2.0 * margin) / extent.y), 1.0)
  Lens { origin: size / 2.0 - middle.flipped() * scale, scale }
}

pub fn Lens.to_screen(self, point: Vector) -> Vector { @origin + point.flipped() * @scale }
pub fn Lens.to_space(self, pixel: Vector) -> Vector { (pixel - @origin).flipped() / @scale }

// In pixels, to the nearest point from the planet's middle to the arrow's tip.
pub fn Lens.distance_to_arrow(self, throw: Throw, pixel: Vector) -> F64 {
  offset = @to_space(pixel) - start
  heading = F64(throw.heading).to_radians()
  along = offset.length() * (offset.angle() - heading).cos()
  nearest = Vector.polar(along.clamp(0.0, (arrow_tip(throw) - start).length()), heading)
  (offset - nearest).length() * @scale
}
