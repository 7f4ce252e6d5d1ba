// The changes that the story's tests try, in the valley that a window of 1280 by 800 opens on.
import random { Rng }
import shading { Vec2, vec2 }
import ./camera { Camera }
import ./framing { best_aspect }
import ./hand { Hand }
import ./layout { Layout, Site }
import ./names
import ./story { Story }
import ./tastes { Grain, MillId, mill_count }
import ./world { World }

pub const poppy = 0
pub const cornflower = 1
pub const marigold = 2
pub const heather = 3
pub const mint = 4

const window = vec2(1280, 800)

// The first valley, once Year 1 has settled.
pub fn first_valley() -> World {
  var world = World.new(1, best_aspect(window))
  watch(edit world)
  world
}

// Lets the letters travel until offers have settled.
pub fn watch(edit world: World) {
  while not world.market.is_settled() { world.step(0.1) }
}

// The first valley, as Year 2's leak springs.
pub fn leaking_valley() -> World {
  var world = first_valley()
  while world.leak is none { world.step(0.1) }
  world
}

fn under(world: World, pixel: Vec2) -> Vec2 {
  Camera.new(framing.whole(window), world.valley.size).to_valley(pixel)
}

pub fn field_at(world: World, x: F32, y: F32) -> Size {
  world.valley.field_at(under(world, vec2(x, y))) else panic("there's no field there")
}

pub fn change(edit world: World, make_change: fn(edit Layout)) {
  var plan = copy world.layout
  make_change(edit plan)
  world.rebuild(plan)
}

pub fn resize(edit world: World, mill: MillId, by: Int) {
  change(edit world, (edit plan) => if edit plan.sites[mill] is some(site) { site.places += by })
}

pub fn favor(edit world: World, mill: MillId, grain: Grain) {
  change(edit world, (edit plan) => if edit plan.sites[mill] is some(site) {
    site.favorite = grain
  })
}

pub fn choose_crop(edit world: World, field: Size, choice: Grain?) {
  change(edit world, (edit plan) => plan.chosen_crops[field] = choice)
}

// The field of the farm that has this name.
pub fn farm(name: Str) -> Size {
  List.filled_by(200, id => names.of_farm(id)).find(name) else panic("no farm has that name")
}

pub fn demolish(edit world: World, mill: MillId) {
  change(edit world, (edit plan) => plan.sites[mill] = none)
}

// This road shortens two trips, and moves nobody.
pub fn draw_shortcut(edit world: World) {
  var pen = Hand.new(:road)
  pen.press(world.valley, world.layout, under(world, vec2(839, 471)))
  pen.move(world.valley, world.layout, under(world, vec2(770, 458)))
  world.rebuild(pen.release(world.valley, world.layout))
}

// Clicks this point of the window with the shears.
pub fn cut_at(edit world: World, x: F32, y: F32) {
  var shears = Hand.new(:shears)
  shears.press(world.valley, world.layout, under(world, vec2(x, y)))
  world.rebuild(shears.release(world.valley, world.layout))
}

pub fn story_of(world: World) -> Story { world.story else panic("there's no story") }

// Makes any one change that a viewer could.
pub fn meddle(edit world: World, edit rng: Rng) {
  if rng.chance(0.7) { return meddle_with_map(edit world, edit rng) }
  choose_crop(edit world, rng.below(world.crops.size), Grain.all.get(rng.below(4)))
}

// Makes any one change to the mills or the roads.
pub fn meddle_with_map(edit world: World, edit rng: Rng) {
  var plan = copy world.layout
  land = world.valley
  (mill, spot) = (MillId(rng.below(mill_count)), land.fields[rng.below(land.fields.size)])
  match (rng.below(9), plan.sites[mill]) {
    (0, _) => plan.cut(List.filled_by(12, _ => Size(rng.below(plan.is_road.size))))
    (1, _) =>
      plan.pave(plan.plan_road(land, spot.gates[0], land.fields[rng.below(land.fields.size)].gates))
    (_, none) => {
      corner = plan.free_corner_near(land, mill, spot.house)
      plan.sites[mill] = Site { corner, places: 20, favorite: Grain.all[rng.below(3)] }
      plan.connect(land, corner)
    }
    (2, _) => plan.sites[mill] = none
    (3, _) => plan.move_mill(land, mill, spot.house)
    (4, some(site)) => plan.sites[mill] = Site { ..site, favorite: Grain.all[rng.below(3)] }
    (5, some(site)) => plan.sites[mill] = Site { ..site, places: 1 + rng.below(60) }
    (_, some(site)) => {
      places = (site.places + rng.below(3) - 1).clamp(1, layout.most_places)
      plan.sites[mill] = Site { ..site, places }
    }
  }

  world.rebuild(plan)
}
