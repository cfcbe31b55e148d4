// The colors of the day, by the height of the sun.
import ./color { Color, hex }

// `tint` is the color of the light that falls on the ground.
pub data Light { zenith: Color, middle: Color, horizon: Color, sun: Color, tint: Color }

fn Light.new(zenith: Int, middle: Int, horizon: Int, sun: Int, tint: Int) -> Light {
  Light {
    zenith: hex(zenith),
    middle: hex(middle),
    horizon: hex(horizon),
    sun: hex(sun),
    tint: hex(tint),
  }
}

const stages = [
  (-1.0, Light(0x04061a, 0x080d2b, 0x121a42, 0xff6a3c, 0x2c3566)),
  (-0.35, Light(0x070a24, 0x111744, 0x27295e, 0xff6a3c, 0x333b70)),
  (-0.12, Light(0x121a4a, 0x3a3472, 0x9c5078, 0xff6a3c, 0x524c80)),
  (0.0, Light(0x24336f, 0x86578f, 0xff8f5a, 0xff9a48, 0x9a7488)),
  (0.15, Light(0x33589f, 0xa58db0, 0xffc384, 0xffcf75, 0xe0b49c)),
  (0.45, Light(0x2f74c4, 0x71aee0, 0xdbe6e4, 0xfff0bd, 0xfaefe0)),
  (1.0, Light(0x2373cf, 0x5cadec, 0xc4e6f7, 0xfffadc, 0xffffff)),
]

pub fn Light.at(sun_height: F64) -> Light {
  next = stages.partition_point(stage => stage.0 < sun_height).clamp(1, stages.size - 1)
  ((low, dim), (high, bright)) = (stages[next - 1], stages[next])
  amount = (sun_height - low) / (high - low)
  Light {
    zenith: dim.zenith.toward(bright.zenith, amount),
    middle: dim.middle.toward(bright.middle, amount),
    horizon: dim.horizon.toward(bright.horizon, amount),
    sun: dim.sun.toward(bright.sun, amount),
    tint: dim.tint.toward(bright.tint, amount),
  }
}

// How a surface of this color looks in this light.
pub fn Light.on(self, code: Int) -> Color {
  paint = hex(code)
  Color {
    red: paint.red * @tint.red / 255.0,
    green: paint.green * @tint.green / 255.0,
    blue: paint.blue * @tint.blue / 255.0,
  }
}
