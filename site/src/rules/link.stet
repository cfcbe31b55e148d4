// A throw and its commission as a short text, for an address that can be sent to a friend.
import ./commissions { Commission }
import ./throw { Degrees, Speed, Spin, Throw }

pub data Link { commission: Commission, throw: Throw }

pub fn Link.code(self) -> Text {
  // Neither a link nor a reload can change a throw on the way.
  claim Link.parse(result) == self

  "{@commission.name}.{@throw.speed}.{@throw.heading}.{@throw.spin}.{@throw.cottage}"
}

pub fn Link.parse(code: Str) -> Link? {
  [name, speed, heading, spin, cottage] = code.split('.').list() else return none
  throw = Throw {
    speed: try Speed.of(try speed.to_int()),
    heading: try Degrees.of(try heading.to_int()),
    spin: try Spin.of(try spin.to_int()),
    cottage: try Degrees.of(try cottage.to_int()),
  }

  Link { commission: try Commission.from_name(name), throw }
}

test "a link reads back as it was written" (link: Link) { expect Link.parse(link.code()) == link }

expect Link.parse(each("", "encore.1.2.3", "encore.501.0.0.0", "supper.1.2.3.4")) is none
