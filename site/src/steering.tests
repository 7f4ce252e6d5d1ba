import random
import ./hand { Hand }
import ./layout { Layout }
import ./valley { Valley }

// The places near a point where the cursor can stop, on its way from the middle of the valley.
fn stops_near(land: Valley, at: Vec2) -> List<Vec2> {
  (edge, nearest) = (land.size / 2 + forest_reach, (at / stride).map(part => part.round()))
  List.filled_by(
    9,
    k => ((nearest + vec2(F32(k % 3 - 1), F32(k / 3 - 1))) * stride).max(-edge).min(edge),
  )
}

test "the cursor can land in every field, and cut any one road" {
  var rng = random.new(each(1..7))
  land = Valley.new(each(0.5, 1.3, 2.2), edit rng)
  for id, field in land.fields {
    expect stops_near(land, field.house).any(at => land.field_at(at) == id)
  }

  var paved = Layout.empty(land)
  paved.is_road.fill(true)
  for lane in 0..paved.is_road.size {
    (from, to) = land.network.ends_of(lane)
    expect stops_near(land, from.mix(to, 0.5)).any(at => {
      var shears = Hand.new(:shears)
      shears.press(land, paved, at)
      not shears.release(land, paved).is_road[lane]
    })
  }
}
