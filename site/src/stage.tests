// Opens the page for a test, and says where the things of its valley should be in the picture.
import shading { Vec2, Vec3, direction, vec2, vec3 }
import test_tabs { BrowserTab, TestColor, css, open_blank_tab, wait }
import ./camera { Camera }
import ./draw/letters { arc }
import ./framing { best_aspect }
import ./haul { Cart }
import ./layout { most_places }
import ./liveries
import ./patchwork { center_of }
import ./tastes { Grain, MillId }
import ./trials
import ./world { World }

// `world` is made from the same seed as the page's. A test makes each change to both.
pub data Stage { tab: BrowserTab, world: World, window: Vec2, is_reading: Bool = false }

// The software GPU is slow, so it draws only when a test looks.
pub fn Stage.open(width: Int = 960, height: Int = 640, is_touch: Bool = false) -> Stage {
  tab = open_blank_tab()
  if is_touch { tab.add_touch_screen() }
  tab.add_gpu()
  tab.resize(width, height, pixel_ratio: 2.0)
  tab.set_frame_rate(5)
  tab.set_gpu_drawing(false)
  tab.visit("/")
  window = vec2(F32(width), F32(height))
  Stage { tab, world: World.new(1, best_aspect(window)), window }
}

pub fn Stage.resize(edit self, width: Int, height: Int) {
  @tab.resize(width, height)
  @window = vec2(F32(width), F32(height))
}

// Lets the page have some frames, and steps the test's own world to match.
pub fn Stage.run(edit self, frames: Int) {
  wait(200ms * frames)
  for _ in 0..frames { @world.step(0.2) }
}

fn Stage.frames_until(self, is_ready: fn(World) -> Bool) -> Int {
  var ahead = copy @world
  for frames in 1..1000 {
    ahead.step(0.2)
    if is_ready(ahead) { return frames }
  }

  panic("it never happened")
}

pub fn Stage.run_until(edit self, is_ready: fn(World) -> Bool) { @run(@frames_until(is_ready)) }

// Runs up to a frame that the test wants, and has that one drawn.
pub fn Stage.look_when(edit self, is_ready: fn(World) -> Bool) {
  @run(@frames_until(is_ready) - 1)
  @tab.set_gpu_drawing(true)
  @run(1)
  @tab.set_gpu_drawing(false)
}

pub fn Stage.look(edit self) { @look_when(_ => true) }

// Has a frame of the story drawn, which takes none of the world's time.
pub fn Stage.look_back(self) {
  @tab.set_gpu_drawing(true)
  wait(200ms)
  @tab.set_gpu_drawing(false)
}

// Looks once offers have settled, and every field has had time to take its color.
pub fn Stage.look_once_settled(edit self) {
  @look_when(world => world.season is :settled(seconds) and seconds > 1.5)
}

fn Stage.camera(self) -> Camera {
  frame = if @is_reading { framing.by_story(@window) } else { framing.whole(@window) }
  Camera.new(frame, @world.valley.size)
}

pub fn Stage.pixel_of(self, at: Vec2) -> Vec2 { @camera().to_window(at) }

pub fn Stage.place_of(self, pixel: Vec2) -> Vec2 { @camera().to_valley(pixel) }

pub fn Stage.color_at(self, at: Vec2) -> TestColor {
  pixel = @pixel_of(at)
  @tab.color_at(css("canvas"), F64(pixel.x), F64(pixel.y))
}

// The mill whose color this is, in light or in shade. It's none for straw, cream or gray.
pub fn livery_of(color: TestColor) -> Int? {
  seen = vec3(F32(color.r), F32(color.g), F32(color.b)).normalize_or_zero()
  known = liveries.Livery.all.map(livery => livery.hex) + [0xe2d5a6, 0x808080]
  nearest = known.min_by(hex => ((tint(hex) - seen).length() * 1000).to_int_clamped())
  liveries.Livery.all.find_where(livery => livery.hex == nearest).map(mill => Int(mill))
}

fn tint(hex: u32) -> Vec3 {
  vec3(F32(hex >> 16), F32((hex >> 8) & 255), F32(hex & 255)).normalize_or_zero()
}

// The color of one place in a mill's ring. The sails sweep over those at the top.
pub fn Stage.place_color(self, mill: MillId, place: Int, inset: F32 = 0.45) -> TestColor {
  site = @world.layout.sites[mill] else panic("it isn't built")
  angle = (F32(place) + 0.5) / F32(site.places) * 6.283 - 1.571
  @color_at(@world.position_of(mill) + direction(angle) * (site.radius() - inset))
}

pub fn Stage.is_clear_of_mills(self, at: Vec2) -> Bool {
  @world.layout.built()
    .all(((mill, site)) => (@world.position_of(mill) - at).length() > site.radius() + 1.5)
}

// The color of a field, beside its house. It's none if a mill or a thread is in the way.
pub fn Stage.field_color(self, id: Size) -> TestColor? {
  field = @world.valley.fields[id]
  at = field.house + vec2(if center_of(field.outline).x > field.house.x { 1.4 } else { -1.4 }, 0)
  if not @is_clear_of_mills(at) { return none }
  for thread in @world.traces.threads {
    (from, to) = (@world.valley.fields[thread.from].house, @world.valley.fields[thread.to].house)
    for k in 0..200 {
      if (arc(from, to, F32(k) / 200) - at).length() < 1.2 { return none }
    }
  }

  @color_at(at)
}

pub fn is_gray(color: TestColor) -> Bool { (color.r - color.b).abs() < 20 and color.r < 125 }

// Checks that each field has the color that the market gives it.
pub fn Stage.expect_territories(self) {
  for id, grower in @world.market.growers {
    color = @field_color(id) else continue
    match grower.standing {
      :held(mill) => expect (id, livery_of(color)) == (id, some(Int(mill)))
      else => expect is_gray(color)
    }
  }
}

// The loaded carts on the open road, where no mill or other cart can hide them.
pub fn Stage.carts_in_the_clear(self) -> List<Cart> {
  rolling = @world.haul.carts.filter(cart => cart.is_out())
  rolling.filter(cart => {
    is_alone = rolling.count(other => (other.position() - cart.position()).length() < 4) == 1
    is_alone
      and not cart.has_delivered()
      and cart.distance() > 7
      and @is_clear_of_mills(cart.position())
  })
}

// Whether a cart is drawn where the test's own world has it, in its mill's color.
pub fn Stage.shows_cart(self, cart: Cart) -> Bool {
  livery_of(@color_at(cart.position() - cart.heading() * 0.3)) == Int(cart.mill)
}

// The lanes that have a road, or that haven't.
pub fn Stage.lanes(self, is_road: Bool) -> List<Size> {
  List
    .filled_by(@world.layout.is_road.size, lane => Size(lane))
    .filter(lane => @world.layout.is_road[lane] == is_road)
}

// A lane in the open country, that has a road or hasn't.
pub fn Stage.open_lane(self, is_road: Bool) -> Size {
  @lanes(is_road).first_where(lane => {
    at = @middle_of(lane)
    (at / @world.valley.size).length() < 0.3
      and @world.layout.built().all(((mill, _)) => (@world.position_of(mill) - at).length() > 14)
      and @world.valley.river.all(bend => (@world.valley.network.corners[bend] - at).length() > 10)
  }) else panic("there's no such lane")
}

pub fn Stage.middle_of(self, lane: Size) -> Vec2 {
  (from, to) = @world.valley.network.ends_of(lane)
  from.mix(to, 0.5)
}

pub fn is_cream(color: TestColor) -> Bool {
  min(color.r, color.g) > 175 and color.b > 150 and color.r > color.b
}

pub fn is_water(color: TestColor) -> Bool { color.b > color.r + 50 and color.g > color.r + 40 }

pub fn Stage.settle(edit self) {
  @tab.click("Settle at once")
  @world.hurry()
  @run(1)
}

pub fn Stage.headline(self) -> Text { @tab.texts(css("hgroup p")).join("") }

pub fn Stage.tally(self) -> List<Text> { @tab.texts(css(".tally li")) }

pub fn Stage.point_at(self, at: Vec2) {
  pixel = @pixel_of(at)
  @tab.point_at(css("canvas"), F64(pixel.x), F64(pixel.y))
}

pub fn Stage.drag(self, points: [Vec2]) {
  @point_at(points[0])
  @tab.pointer_down()
  for at in points[1..] { @point_at(at) }
  @tab.pointer_up()
}

// Taps a place with a finger, which slides by `slip` pixels before it lifts.
pub fn Stage.tap(self, at: Vec2, slip: Vec2) {
  (from, to) = (@pixel_of(at), @pixel_of(at) + slip)
  @tab.finger_down(css("canvas"), F64(from.x), F64(from.y))
  if to != from { @tab.finger_move(css("canvas"), F64(to.x), F64(to.y)) }
  @tab.finger_up()
}

// How much darker a field's furrows are than its crop, as a fraction.
pub fn Stage.furrow_depth(self, id: Size) -> F32 {
  field = @world.valley.fields[id]
  middle = center_of(field.outline).mix(field.house, -1)
  greens =
    List.filled_by(12, k => @color_at(middle + direction(F32(k) * 2.4) * (F32(k) * 0.06 + 0.2)).g)
  1 - F32(greens.min() else 0) / F32(greens.max() else 1)
}

// The first valley in a window of 1280 by 800, once Year 1 has settled.
pub fn Stage.settled() -> Stage {
  var stage = Stage.open(width: 1280, height: 800)
  stage.settle()
  stage
}

// Gives a mill one place more or fewer, by its card, which is left open.
pub fn Stage.resize_mill(edit self, mill: MillId, by: Int) {
  @tab.click(liveries.name_of(mill))
  @tab.click(if by > 0 { "One place more" } else { "One place fewer" })
  trials.resize(edit @world, mill, by)
}

// A press on the open card's slider, by the mouse or a finger. `x` is pixels from its left end.
pub data SliderPress { tab: BrowserTab, is_finger: Bool, x: F64 }

const thumb_pixels = 16.0

pub fn Stage.press_slider(self, is_finger: Bool = false) -> SliderPress {
  travel = @tab.bounding_box("Places").width - thumb_pixels
  x = thumb_pixels / 2 + travel * F64(places_on(@tab) - 1) / F64(most_places - 1)
  if is_finger {
    @tab.finger_down("Places", x, 8)
  } else {
    @tab.point_at("Places", x, 8)
    @tab.pointer_down()
  }

  SliderPress { tab: @tab, is_finger, x }
}

fn places_on(tab: BrowserTab) -> Int { tab.value("Places").to_int() else panic("that's no number") }

pub fn SliderPress.slide_to(edit self, places: Int) {
  while places_on(@tab) != places {
    @x += if places_on(@tab) < places { 1.5 } else { -1.5 }
    if @is_finger { @tab.finger_move("Places", @x, 8) } else { @tab.point_at("Places", @x, 8) }
  }
}

pub fn SliderPress.release(self) {
  if @is_finger { @tab.finger_up() } else { @tab.pointer_up() }
}

// Clicks the farm that has this name, which opens its card unless the story is open.
pub fn Stage.visit(self, name: Str) { @drag([@world.valley.fields[trials.farm(name)].house]) }

// Chooses a farm's crop by its card, which is left open.
pub fn Stage.choose_crop(edit self, name: Str, choice: Grain?) {
  @visit(name)
  @tab.click(if choice is some(grain) { "Grow {grain.name}" } else { "Rotate" })
  trials.choose_crop(edit @world, trials.farm(name), choice)
}

pub fn Stage.open_story(edit self) {
  @tab.click(css(".moved button"))
  @is_reading = true
}

pub fn Stage.close_story(edit self) {
  @tab.click("Close the story")
  @is_reading = false
}

pub fn Stage.figures(self) -> List<Text> { @tab.texts(css(".figures dd, .verdict")) }

pub fn Stage.has_story_open(self) -> Bool { @tab.count(css(".story")) == 1 }

// The number of the step that the story is at, which is 0 for "Before".
pub fn Stage.step_number(self) -> Int {
  number = @tab.texts(css(".steps [aria-selected=true] b")).join("")
  if number.is_empty() { 0 } else { number.to_int() else panic("that's no number") }
}

pub fn Stage.turn_to(self, number: Int) { @tab.click(css("#step-{number}")) }
