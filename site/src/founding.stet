// The mills and roads that a new valley begins with.
import random { Rng }
import shading { Vec2 }
import ./lanes
import ./layout { Layout, Site, most_places }
import ./patchwork { center_of }
import ./tastes { Grain }
import ./valley { Valley }

const first_mills = 6

// The mills are this many places short, so that each place is worth competing for.
const shortage = 2

pub fn found(land: Valley, edit rng: Rng) -> Layout {
  var plan = Layout.empty(land)
  shares = List.filled_by(first_mills, _ => 70 + rng.below(60))
  for id, spot in spread_out(land, edit rng) {
    plan.sites[id] = Site {
      corner: plan.free_corner_near(land, id, spot),
      places: ((land.fields.size - shortage) * shares[id] / shares.sum()).clamp(1, most_places),
      favorite: Grain.all[id % Grain.all.size],
    }
  }

  leftover = land.fields.size - shortage - plan.mills().sum(mill => mill.places)
  if edit plan.sites[0] is some(site) { site.places = min(site.places + leftover, most_places) }

  join_mills(edit plan, land)
  var fields = copy land.fields
  rng.shuffle(edit fields)
  for field in fields {
    if not field.gates.any(gate => plan.has_road_at(land, gate)) {
      join_field(edit plan, land, field)
    }
  }

  plan
}

// Each spot moves again and again to the middle of the houses that are nearest to it.
fn spread_out(land: Valley, edit rng: Rng) -> List<Vec2> {
  houses = land.fields.map(field => field.house)
  var spots = rng.sample(houses, first_mills)
  for _ in 0..8 {
    var nearby = spots.map(spot => List.filled(1, spot))
    for house in houses {
      nearest =
        spots.min_by(spot => lanes.meters_between(spot, house)) else panic("there are spots")
      nearby[spots.find(nearest) else panic("it's one of them")].push(house)
    }

    spots = nearby.map(group => center_of(group))
  }

  spots
}

// Each mill gets a road to the two nearest of those before it. That joins them all, and with loops,
// so that most cuts make a detour.
fn join_mills(edit plan: Layout, land: Valley) {
  corners = land.network.corners
  mills = plan.built().map(((_, site)) => site.corner)
  for k, mill in mills {
    earlier = mills[..k].sorted_by(other => lanes.meters_between(corners[other], corners[mill]))
    for other in earlier[..min(k, 2)] { plan.pave(plan.plan_road(land, mill, [other])) }
  }
}

// A field's road heads for its nearest mill, so that near by road is much like near by eye.
fn join_field(edit plan: Layout, land: Valley, field: valley.Field) {
  mills = plan.built().map(((_, site)) => site.corner)
  roads = field.gates.map(gate => plan.plan_road(land, gate, mills))
  plan.pave(roads.min_by(road => road.size) else panic("a field has a gate"))
}
