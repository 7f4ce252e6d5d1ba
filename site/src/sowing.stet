// What a year sows in each field. It knows nothing of the viewer's choices, so they can't alter it.
import random { Rng }
import shading { noise, vec2 }
import ./tastes { Grain }
import ./valley { Valley }

// Each grain has districts where it's common, but a few growers everywhere please themselves.
pub fn sow(land: Valley, edit rng: Rng) -> List<Grain> {
  shift = F32(rng.below(500))
  land.fields.map(field => {
    usual = Grain.all.max_by(
      grain => (
        noise(field.house * 0.03 + vec2(shift, F32(Int(grain)) * 40)) * 1000
      ).to_int_clamped()
    )
    (if rng.chance(0.35) { rng.choice(Grain.all) } else { usual }) else panic("there are grains")
  })
}
