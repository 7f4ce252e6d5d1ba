// Valleys and changes at random, for the tests of what holds whatever the viewer does.
import random { Rng }
import ./layout { Layout, Places, Site, most_places }
import ./tastes { Grain, MillId, mill_count }
import ./valley { Field, Valley }
import ./world { World }

// `replace` gives a mill a new site, size and grain at once, and `nudge` gives or takes one place.
pub type Kind =
  | cut_roads
  | lay_road
  | pull_down
  | resize
  | replace
  | move
  | favor
  | nudge
  | choose_crop
  | tinker

// These tear up letters' routes, and move many growers.
pub const drastic: List<Kind> = [:cut_roads, :lay_road, :pull_down, :resize, :replace]

// This often leaves the market settled, so that a haul can go on.
pub const slight: List<Kind> = [:tinker]

// These leave the choices of crop alone. A kind that's listed twice comes twice as often.
pub const of_the_map: List<Kind> = drastic + [Kind.move, :favor, :nudge, :nudge, :nudge]

pub const of_any_kind: List<Kind> = of_the_map + List.filled(4, Kind.choose_crop)

// A valley of any shape, before any offer has been answered.
pub fn random_valley(edit rng: Rng) -> World {
  World.new(1 + rng.below(1000), 0.5 + F32(rng.float()) * 1.7)
}

// Makes one change, of one of these kinds. If it's for a mill that isn't there, it builds that
// mill.
pub fn meddle(edit world: World, edit rng: Rng, kinds: [Kind]) {
  var plan = copy world.layout
  land = world.valley
  (mill, spot) = (MillId(rng.below(mill_count)), land.fields[rng.below(land.fields.size)])
  match (kinds[rng.below(kinds.size)], plan.sites[mill]) {
    (:cut_roads, _) => plan.cut(List.filled_by(12, _ => Size(rng.below(plan.is_road.size))))
    (:lay_road, _) =>
      plan.pave(plan.plan_road(land, spot.gates[0], land.fields[rng.below(land.fields.size)].gates))
    (:choose_crop, _) => choose_any_crop(edit plan, edit rng)
    (:tinker, _) => tinker(edit plan, edit rng)
    (:replace, _) => build(edit plan, land, mill, spot, any_size(edit rng), any_grain(edit rng))
    (_, none) => build(edit plan, land, mill, spot, 20, any_grain(edit rng))
    (:pull_down, _) => plan.sites[mill] = none
    (:move, _) => plan.move_mill(land, mill, spot.house)
    (:favor, some(site)) => plan.sites[mill] = Site { ..site, favorite: any_grain(edit rng) }
    (:resize, some(site)) => plan.sites[mill] = Site { ..site, places: any_size(edit rng) }
    (:nudge, some(site)) => plan.sites[mill] = nudged(site, edit rng)
  }

  world.rebuild(plan)
}

// Lays or cuts one lane, or else nudges one of the first six mills. It may also give that mill a
// new taste, and a field a new crop, all in the same change.
fn tinker(edit plan: Layout, edit rng: Rng) {
  lane = rng.below(plan.is_road.size)
  if rng.chance(0.5) {
    plan.is_road[lane] = not plan.is_road[lane]
  } else if edit plan.sites[rng.below(6)] is some(site) {
    site = nudged(site, edit rng)
    if rng.chance(0.3) { site.favorite = any_grain(edit rng) }
  }

  if rng.chance(0.4) { choose_any_crop(edit plan, edit rng) }
}

fn build(
  edit plan: Layout,
  land: Valley,
  mill: MillId,
  by: Field,
  places: Places,
  favorite: Grain,
) {
  corner = plan.free_corner_near(land, mill, by.house)
  plan.sites[mill] = Site { corner, places, favorite }
  plan.connect(land, corner)
}

fn nudged(site: Site, edit rng: Rng) -> Site {
  Site { ..site, places: (site.places + rng.below(3) - 1).clamp(1, most_places) }
}

// One choice in four is Rotate.
fn choose_any_crop(edit plan: Layout, edit rng: Rng) {
  plan.chosen_crops[rng.below(plan.chosen_crops.size)] = Grain.all.get(rng.below(4))
}

fn any_size(edit rng: Rng) -> Places { 1 + rng.below(most_places) }

fn any_grain(edit rng: Rng) -> Grain { Grain.all[rng.below(Grain.all.size)] }
