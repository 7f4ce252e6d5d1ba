// The valley and all that goes on in it. Nothing here draws, or knows about the page.
import random { Rng }
import shading { noise, vec2 }
import ./atlas { Atlas }
import ./founding
import ./layout { Layout }
import ./market { Market }
import ./tastes { Grain }
import ./valley { Valley }

pub type World {
  pub readonly valley: Valley,
  pub readonly crops: List<Grain>,
  pub readonly layout: Layout,
  pub readonly atlas: Atlas,
  pub readonly market: Market,
  pub readonly time: F64 = 0.0,
}

pub fn World.new(seed: Int, aspect: F32) -> World {
  var rng = random.new(seed)
  land = Valley.new(aspect, edit rng)
  (plan, crops) = (founding.found(land, edit rng), sow(land, edit rng))
  map = Atlas.new(land, plan)
  var opening = Market.new(plan.mills(), map.farms(land, crops))
  opening.settle()
  World { valley: land, crops, layout: plan, atlas: map, market: opening }
}

// Each grain has districts where it's common, but a few growers everywhere please themselves.
fn sow(land: Valley, edit rng: Rng) -> List<Grain> {
  shift = F32(rng.below(500))
  land.fields.map(field => {
    usual = Grain.all.max_by(
      grain => (
        noise(field.house * 0.03 + vec2(shift, F32(Int(grain)) * 40)) * 1000
      ).to_int_clamped()
    )
    (if rng.chance(0.35) { rng.choice(Grain.all) } else { usual }) else panic("there are grains")
  })
}

pub fn World.step(edit self, seconds: F32) { @time += seconds }
