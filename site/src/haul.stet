// Bringing in the harvest. Each grower that has a mill mows its field, drives one cart there along
// its route, unloads, and drives home.
import shading { Vec2, random, saturate }
import ./atlas { Route }
import ./growers { Standing }
import ./market { Market }
import ./tastes { Grain, MillId, mill_count }

const mowing_seconds: F32 = 2.5
const unloading_seconds: F32 = 0.8

// The carts set out over this long, so that they don't all crowd the road at once.
const departure_seconds: F32 = 20

// `age` is the seconds since it set out, and is negative before that.
pub data Cart { field: Size, mill: MillId, grain: Grain, route: Route, age: F32 }

// A cart with far to go hurries.
fn Cart.trip_seconds(self) -> F32 { min(@route.length / 4.5, 9 + @route.length / 25) }

// An empty cart goes twice as fast.
fn Cart.return_seconds(self) -> F32 { @trip_seconds() / 2 }

pub fn Cart.has_delivered(self) -> Bool { @age >= @trip_seconds() }

pub fn Cart.is_out(self) -> Bool {
  0 < @age < @trip_seconds() + unloading_seconds + @return_seconds()
}

// How much of its field has been cut, from 0.0 to 1.0.
pub fn Cart.mown(self) -> F32 { saturate(1 + @age / mowing_seconds) }

// How far it is along its route.
pub fn Cart.distance(self) -> F32 {
  way_back = (@age - @trip_seconds() - unloading_seconds) / @return_seconds()
  @route.length * (saturate(@age / @trip_seconds()) - saturate(way_back))
}

pub fn Cart.heading(self) -> Vec2 {
  outward = (@route.at(@distance() + 1) - @route.at(@distance() - 1)).normalize_or_zero()
  if @has_delivered() { -outward } else { outward }
}

// Carts keep to the right, so that those going home can pass.
pub fn Cart.position(self) -> Vec2 { @route.at(@distance()) + @heading().perpendicular() * 0.3 }

pub data Haul { carts: List<Cart> = [] }

// There's one cart for each grower that a mill holds, bound for that mill, and there are no others.
pub spec fn Haul.carries_out(self, standings: [Standing]) -> Bool {
  (every cart in @carts { standings.get(cart.field) == :held(cart.mill) })
    and (every field, standing in standings {
      @carts.count(cart => cart.field == field) == Int(standing is :held(_))
    })
    and every mill in 0..mill_count {
      @carts.count(cart => cart.mill == mill) == standings.count(it => it == :held(mill))
    }
}

// Each cart that had delivered is still there, and has still delivered the same grain to the same
// mill.
pub spec fn Haul.keeps_loads_of(self, before: Haul) -> Bool {
  every k, was in before.carts {
    if was.has_delivered() {
      @carts.get(k) is some(cart)
        and cart.field == was.field
        and cart.mill == was.mill
        and cart.grain == was.grain
        and cart.has_delivered()
    }
  }
}

pub fn Haul.begin(market: Market, route_of: fn(Size, MillId) -> Route) -> Haul {
  claim result.carries_out(market.standings())
  claim every cart in result.carts { identical(cart.route, route_of(cart.field, cart.mill)) }
  claim every cart in result.carts { cart.grain == market.growers[cart.field].farm.grain }

  var carts = List<Cart>()
  for field, grower in market.growers {
    :held(mill) = grower.standing else continue
    age = -mowing_seconds - random(field) * departure_seconds
    carts.push(Cart { field, mill, grain: grower.farm.grain, route: route_of(field, mill), age })
  }

  Haul { carts }
}

pub fn Haul.step(edit self, seconds: F32) {
  claim @carts.size == old @carts.size
    and every k, was in old @carts { identical(@carts[k], Cart { ..was, age: was.age + seconds }) }

  claim if seconds.is_finite() and seconds >= 0 { @keeps_loads_of(old self) }

  for edit cart in @carts { cart.age += seconds }
}

pub fn Haul.delivered_to(self, mill: MillId) -> Int {
  claim result <= @carts.count(cart => cart.mill == mill)

  @carts.count(cart => cart.mill == mill and cart.has_delivered())
}

pub fn Haul.has_a_load_in(self) -> Bool { @carts.any(cart => cart.has_delivered()) }

pub fn Haul.is_in(self) -> Bool { @carts.all(cart => cart.has_delivered()) }
