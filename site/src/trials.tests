// What the tests of a World share: the valleys that they start in, ways to wait, and the changes
// that a viewer can make. Names and pixels are those of the first valley, in a window of 1280
// by 800.
import shading { Vec2, vec2 }
import ./camera { Camera }
import ./framing { best_aspect }
import ./hand { Hand, Tool }
import ./layout { Layout }
import ./names
import ./story { Story }
import ./tastes { Grain, MillId }
import ./valley { Valley }
import ./world { World }

pub const poppy = 0
pub const cornflower = 1
pub const marigold = 2
pub const heather = 3
pub const mint = 4
pub const clover = 5
pub const sorrel = 6

const window = vec2(1280, 800)

// The first valley as the page opens on it, before any offer has been answered. It has 171 growers.
pub fn fresh_valley() -> World { World.new(1, best_aspect(window)) }

// The same, once Year 1's offers have settled.
pub fn settled_valley() -> World {
  var world = fresh_valley()
  run_until_settled(edit world)
  world
}

// The same, just as Year 2's leak springs.
pub fn leaking_valley() -> World {
  var world = settled_valley()
  run_until(edit world, it => it.leak is not none)
  expect world.year == 2 and world.leak == cornflower
  world
}

// Lets time pass, and fails the test if that takes longer than it should.
pub fn run_until(edit world: World, is_ready: fn(World) -> Bool, most_seconds: F64 = 200) {
  began = world.time
  while not is_ready(world) {
    expect world.time - began < most_seconds
    world.step(0.1)
  }
}

// Lets the letters travel, where `hurry` wouldn't wait for them.
pub fn run_until_settled(edit world: World) {
  run_until(edit world, it => it.market.is_settled(), most_seconds: 120)
}

pub fn run_until_night(edit world: World) { run_until(edit world, it => it.season is :night(_)) }

// The place in the valley that's at this point of the window.
pub fn under(world: World, pixel: Vec2) -> Vec2 {
  Camera.new(framing.whole(window), world.valley.size).to_valley(pixel)
}

pub fn change(edit world: World, make_change: fn(edit Layout), is_mid_drag: Bool = false) {
  var plan = copy world.layout
  make_change(edit plan)
  world.rebuild(plan, is_mid_drag: is_mid_drag)
}

pub fn resize(edit world: World, mill: MillId, by: Int, is_mid_drag: Bool = false) {
  change(
    edit world,
    (edit plan) => if edit plan.sites[mill] is some(site) { site.places += by },
    is_mid_drag: is_mid_drag,
  )
}

pub fn favor(edit world: World, mill: MillId, grain: Grain) {
  change(edit world, (edit plan) => if edit plan.sites[mill] is some(site) {
    site.favorite = grain
  })
}

pub fn choose_crop(edit world: World, field: Size, choice: Grain?) {
  change(edit world, (edit plan) => plan.chosen_crops[field] = choice)
}

// The field of the farm that has this name.
pub fn farm(name: Str) -> Size {
  List.filled_by(200, id => names.of_farm(id)).find(name) else panic("no farm has that name")
}

pub fn demolish(edit world: World, mill: MillId) {
  change(edit world, (edit plan) => plan.sites[mill] = none)
}

// The layout that a stroke through these points makes. One point is a click.
pub fn stroke(tool: Tool, land: Valley, plan: Layout, points: [Vec2]) -> Layout {
  var hand = Hand.new(tool)
  hand.press(land, plan, points[0])
  for point in points[1..] { hand.move(land, plan, point) }
  hand.release(land, plan)
}

// This road shortens two trips, and moves nobody.
pub fn draw_shortcut(edit world: World) {
  points = [under(world, vec2(839, 471)), under(world, vec2(770, 458))]
  world.rebuild(stroke(:road, world.valley, world.layout, points))
}

// Clicks this point of the window with the shears.
pub fn cut_at(edit world: World, x: F32, y: F32) {
  world.rebuild(stroke(:shears, world.valley, world.layout, [under(world, vec2(x, y))]))
}

pub fn story_of(world: World) -> Story { world.story else panic("there's no story") }
