// What the pointer is doing to the valley. A stroke changes nothing until it's let go, and until
// then it's a sketch of the layout that it would make.
import shading { Vec2, saturate }
import ./layout { Layout, Site }
import ./roadway { Stretch }
import ./tastes { Grain, MillId }
import ./valley { Valley }

const new_mill_places = 20

// The shears cut a road that's this near.
const shears_reach: F32 = 2

pub type Tool = look | mill | road | shears

// A mill is carried by the point where it was picked up, which is `offset` from its middle.
type Grip =
  | carrying(mill: MillId, offset: Vec2)
  | placing
  | paving(corners: List<Size>)
  | cutting(lanes: List<Size>)

// `at` is none while the pointer is away.
pub type Hand { pub readonly tool: Tool = :look, pub readonly at: Vec2? = none, grip: Grip? = none }

pub fn Hand.new(tool: Tool) -> Hand { Hand { tool } }

pub fn Hand.is_busy(self) -> Bool { @grip is not none }

pub fn Hand.press(edit self, land: Valley, plan: Layout, at: Vec2) {
  @at = at
  @grip = match @tool {
    :look | :mill if plan.mill_at(land, at) is some((mill, site)) =>
      :carrying(mill, land.network.corners[site.corner] - at)
    :look => none
    :mill => :placing
    :road => :paving([land.network.nearest(land.network.junctions(), at)])
    :shears => :cutting(road_near(land, plan, at))
  }
}

// A quick stroke is followed in short steps, so that it misses nothing that it passed over.
pub fn Hand.move(edit self, land: Valley, plan: Layout, to: Vec2) {
  from = replace(edit @at, to) else to
  steps = (to - from).length().to_int_clamped(0, 300) + 1
  for step in 1..=steps {
    at = from.mix(to, F32(step) / F32(steps))
    if edit @grip is some(:paving(corners)) { extend_path(edit corners, land, at) }
    if edit @grip is some(:cutting(lanes)) { lanes.extend(road_near(land, plan, at)) }
  }
}

// Going back over the end of a path takes it up again.
fn extend_path(edit corners: List<Size>, land: Valley, at: Vec2) {
  network = land.network
  (last, next) = (corners[corners.size - 1], network.nearest(network.junctions(), at))
  if next == last { return }
  for corner in network.ways_to([next], lane => network.lanes[lane].meters).path_from(last)[1..] {
    if corners.get(corners.size - 2) == corner { _ = corners.pop() } else { corners.push(corner) }
  }
}

// The nearest road, or all of the nearest bridge, if one is in reach. At a fork there's no telling
// which road is meant.
fn road_near(land: Valley, plan: Layout, at: Vec2) -> List<Size> {
  var nearest: Stretch? = none, least = shears_reach
  for stretch in roadway.stretches(land, plan) {
    distance = (at - stretch.from.mix(stretch.to, along(stretch.from, stretch.to, at))).length()
    if distance < least { (nearest, least) = (stretch, distance) }
  }

  found = nearest else return []
  if found.bridge is some(bend) { return plan.roads_at(land, bend) }
  if is_at_fork(land, plan, found.lane, at) { [] } else { [found.lane] }
}

// Whether a point is by an end of this lane where three roads or more meet.
fn is_at_fork(land: Valley, plan: Layout, id: Size, at: Vec2) -> Bool {
  (from, to) = land.network.ends_of(id)
  (lane, part) = (land.network.lanes[id], along(from, to, at))
  if 0.12 < part < 0.88 { return false }
  plan.roads_at(land, if part < 0.5 { lane.from } else { lane.to }).size >= 3
}

// How far along a line its nearest point to `at` is, from 0.0 to 1.0.
fn along(from: Vec2, to: Vec2, at: Vec2) -> F32 {
  saturate((at - from).dot(to - from) / (to - from).length_squared())
}

// The layout that letting go would make, or that a click would if nothing is held.
pub fn Hand.sketch(self, land: Valley, plan: Layout) -> Layout {
  var sketch = copy plan
  at = @at else return sketch
  match @grip {
    some(:carrying(mill, offset)) => sketch.move_mill(land, mill, at + offset)
    some(:placing) => place_mill(edit sketch, land, at)
    some(:paving(corners)) => sketch.pave(land.network.lanes_along(corners))
    some(:cutting(lanes)) => sketch.cut(lanes)
    none if @tool == :mill and plan.mill_at(land, at) is none => place_mill(edit sketch, land, at)
    none if @tool == :shears => sketch.cut(road_near(land, plan, at))
    none => {}
  }

  sketch
}

fn place_mill(edit plan: Layout, land: Valley, at: Vec2) {
  mill = plan.unbuilt() else return
  corner = plan.free_corner_near(land, mill, at)
  plan.sites[mill] = Site {
    corner,
    places: new_mill_places,
    favorite: Grain.all[mill % Grain.all.size],
  }

  plan.connect(land, corner)
}

// Ends a stroke, and returns the layout that it made.
pub fn Hand.release(edit self, land: Valley, plan: Layout) -> Layout {
  made = if @is_busy() { @sketch(land, plan) } else { plan }
  @grip = none
  made
}

// Gives up a stroke, or notes that the pointer has gone.
pub fn Hand.withdraw(edit self) { (@at, @grip) = (none, none) }
