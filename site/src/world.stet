// The valley and all that goes on in it. Nothing here draws, or knows about the page.
import random { Rng }
import shading { Vec2, saturate }
import ./atlas { Atlas }
import ./founding
import ./growers { Standing }
import ./haul { Cart, Haul }
import ./layout { Layout }
import ./leaks { open_places }
import ./market { Market }
import ./post { Post }
import ./sowing { sow }
import ./stills { Setting, Still }
import ./story { Story }
import ./tastes { Farm, Grain, MillId, mill_count }
import ./traces { Traces }
import ./valley { Valley }

// A person can follow about this many letters at once.
const few_letters = 5

const pause_seconds: F32 = 3
const night_seconds: F32 = 6.5
const twilight_seconds: F32 = 3.5

// A year goes through these in order. The seconds are how long it has been in that part.
pub type Season = bargaining | settled(seconds: F32) | hauling | night(seconds: F32)

// `sown` is what the year has sown in each field, and `crops` is what grows there, given the
// viewer's choices. `darkness` runs from 0.0 by day to 1.0 by night. `leak` is the mill that's one
// place short this year. `story` tells of the latest disturbance, from where the growers had
// settled before it, and `change_began_year` is whether a change since they last settled began the
// year. `year_of_last_change` is the year that the viewer's last change left the valley in.
pub type World {
  pub readonly valley: Valley,
  pub readonly sown: List<Grain>,
  pub readonly crops: List<Grain>,
  pub readonly layout: Layout,
  pub readonly atlas: Atlas,
  pub readonly market: Market,
  pub readonly post: Post,
  pub readonly traces: Traces,
  pub readonly haul: Haul = Haul {},
  pub readonly season: Season = :bargaining,
  pub readonly year: Int = 1,
  pub readonly darkness: F32 = 0,
  pub readonly time: F64 = 0.0,
  pub readonly leak: MillId? = none,
  pub readonly story: Story? = none,
  change_began_year: Bool = false,
  year_of_last_change: Int = 1,
  rng: Rng,
}
  // A field grows the grain that was chosen for it, or else what the year has sown there.
  claim @crops.size == @sown.size == @layout.chosen_crops.size
  claim every field, crop in @crops {
    if @layout.chosen_crops[field] is some(grain) { crop == grain } else { crop == @sown[field] }
  }
  // Only a year that begins by itself is sown afresh, so a story has one sowing throughout.
  claim every pub method {
    @has_sowing_of(old self) or (@year > old @year and @story is none)
  }
  // The market always deals with the valley as it is now.
  claim @market.growers.size == @valley.fields.size == @crops.size == @traces.coats.size
  claim @atlas == Atlas.new(@valley, @layout)
  claim @market.growers.map(grower => grower.farm) == @atlas.farms(@valley, @crops)
  claim every mill in 0..mill_count {
    @market.mills[mill].places == open_places(@layout, @leak, mill)
  }
  claim every mill in 0..mill_count {
    @market.mills[mill].favorite == @layout.mills()[mill].favorite
  }
  claim if @leak is some(mill) { @layout.sites[mill] is not none }
  claim every grower in @market.growers {
    every mill in 0..mill_count {
      if grower.farm.reaches(mill) { @layout.sites[mill] is not none }
    }
  }
  // Only bargaining has offers that are still open, and the carts wait until it's over.
  claim @season == :bargaining or @market.is_settled()
  claim match @season {
    :bargaining | :settled(_) => @haul.carts.is_empty()
    :hauling | :night(_) => @haul.carries_out(@market.standings())
  }
  claim every cart in @haul.carts {
    @atlas.find_route(@valley, cart.field, cart.mill) is some(route)
      and (identical(route, cart.route) or route == cart.route)
  }
  // A cart carries what its field grows, which is the grain that its mill judges and counts.
  claim every cart in @haul.carts { @crops.get(cart.field) == cart.grain }
  // A story always ends with the valley as it is now.
  claim if @story is some(story) { @is_shown_by(story.last()) }
  // It keeps its start, unless a new one begins from a settled valley, just as that stood.
  claim every pub method {
    @story is none or @keeps_story_of(old self) or @begins_story_from(old self)
  }
  // Years come one at a time, and within one, a load that's in stays in. So what's claimed above
  // of the haul on show holds for the whole year. `step` claims as much for time that runs forward.
  claim every pub method { old @year <= @year <= old @year + 1 }
  claim every pub method except [step] { @year > old @year or @haul.keeps_loads_of(old @haul) }
  // Only `rebuild` makes a change, so any year since the last change has begun by itself.
  claim every pub method except [rebuild] { @year_of_last_change == old @year_of_last_change }
  claim @year_of_last_change <= @year

pub spec fn World.is_shown_by(self, still: Still) -> Bool {
  still.shows(@market) and still.setting.layout == @layout and still.setting.leak == @leak
}

// The same was sown this year, and will be in the years to come.
spec fn World.has_sowing_of(self, before: World) -> Bool {
  @sown == before.sown and identical(@rng, before.rng)
}

// What the next year to begin by itself will sow. No choice of the viewer's comes into it.
spec fn World.next_sowing(self) -> List<Grain> {
  var rng = @rng
  sow(@valley, edit rng)
}

spec fn World.keeps_story_of(self, before: World) -> Bool {
  @story.map(story => story.first()) == before.story.map(story => story.first())
}

spec fn World.begins_story_from(self, before: World) -> Bool {
  before.market.is_settled() and @story is some(story) and before.is_shown_by(story.first())
}

// A change to a settled valley begins a story, unless it's more of a drag, and no year has begun
// since that drag's last notch. Any other joins the story that there may be.
spec fn World.carries_story_on_from(self, before: World, is_mid_drag: Bool) -> Bool {
  is_same_drag = is_mid_drag and before.year_of_last_change == before.year
  if before.market.is_settled() and not is_same_drag {
    @begins_story_from(before)
  } else {
    @keeps_story_of(before)
  }
}

pub fn World.new(seed: Int, aspect: F32) -> World {
  claim result.layout.chosen_crops.all(choice => choice is none)

  var rng = random.new(seed)
  land = Valley.new(aspect, edit rng)
  (plan, sown) = (founding.found(land, edit rng), sow(land, edit rng))
  crops = plan.crops(sown)
  map = Atlas.new(land, plan)
  opening = Market.new(plan.mills(), map.farms(land, crops))
  World {
    post: Post.open(opening, (field, mill) => map.route(land, field, mill)),
    traces: Traces.new(opening),
    valley: land,
    sown,
    crops,
    layout: plan,
    atlas: map,
    market: opening,
    rng,
  }
}

pub fn World.position_of(self, mill: MillId) -> Vec2 {
  @valley.network.corners[(@layout.sites[mill] else panic("that mill isn't built")).corner]
}

pub fn World.step(edit self, seconds: F32) {
  claim @traces.shows(@market) and @has_map_of(old self)
  claim if @year > old @year { @sown == old @next_sowing() }
  claim @year > old @year
    or if @leak == old @leak { @keeps_story_of(old self) } else { @begins_story_from(old self) }

  // Once the viewer has changed something, time leaves the story alone until the year ends.
  claim if @year == old @year and not old @is_quiet() {
    @keeps_story_of(old self) and not @is_quiet()
  }

  claim if seconds.is_finite() and seconds >= 0 {
    @year > old @year or @haul.keeps_loads_of(old @haul)
  }

  // Once the carts roll, time alone moves no grower, and sends no cart out again that year.
  claim if old @season is :hauling | :night(_) and @year == old @year {
    @season is :hauling | :night(_)
      and @market == old @market
      and @haul.carts.size == old @haul.carts.size
      and every k, was in old @haul.carts {
        identical(@haul.carts[k], Cart { ..was, age: was.age + seconds })
      }
  }

  @time += seconds
  @darkness =
    saturate(@darkness + (if @season is :night(_) { seconds } else { -seconds }) / twilight_seconds)
  @haul.step(seconds)
  spec driven = @haul
  match copy @season {
    :bargaining => @carry_letters(seconds)
    :settled(waited) if waited < pause_seconds => @season = :settled(waited + seconds)
    :settled(_) => if @due_leak() is some(mill) { @spring_leak(mill) } else { @begin_haul() }
    :hauling => if @haul.is_in() { @season = :night(0) }
    :night(waited) if waited < night_seconds => @season = :night(waited + seconds)
    :night(_) => @begin_year()
  }

  prove @year > old @year or old @haul.carts.is_empty() or identical(@haul, driven)
  @traces.step(@market, @haul, seconds)
}

// While time is stopped, the fields still catch up with any change that the viewer makes.
pub fn World.stand_still(edit self, seconds: F32) {
  claim @traces.shows(@market) and identical(self, World { ..old self, traces: @traces })

  @traces.repaint(@market, seconds)
}

// Whether this year followed a night by itself, and the viewer has changed nothing in it.
pub fn World.is_quiet(self) -> Bool { @year > @year_of_last_change }

// A quiet year has one leak.
fn World.due_leak(self) -> MillId? {
  if @is_quiet() and @leak is none { leaks.most_telling(@market) } else { none }
}

// A leak always moves someone, so bargaining begins again. No cart has set out yet.
fn World.spring_leak(edit self, mill: MillId) {
  proved require @season is :settled(_) and @layout.sites[mill] is not none
  claim @leak == mill and @begins_story_from(old self)
  claim @has_map_of(old self) and @has_sowing_of(old self)
  claim @season == :bargaining and @year == old @year

  @begin_story()
  (@leak, @season) = (mill, :bargaining)
  revise(edit @market, edit @story, edit @traces, @layout, @leak, @atlas.farms(@valley, @crops))
  @send_letters()
}

fn World.begin_haul(edit self) {
  proved require @market.is_settled()

  @haul = Haul.begin(@market, (field, mill) => @atlas.route(@valley, field, mill))
  @season = :hauling
}

// The crops are rotated, and every grower starts again from its nearest mill.
fn World.begin_year(edit self) {
  @year += 1
  @sown = sow(@valley, edit @rng)
  @crops = @layout.crops(@sown)
  @market = Market.new(@layout.mills(), @atlas.farms(@valley, @crops))
  @post = Post.open(@market, (field, mill) => @atlas.route(@valley, field, mill))
  @haul = Haul {}
  (@story, @change_began_year, @leak) = (none, false, none)
  @season = :bargaining
}

fn World.carry_letters(edit self, seconds: F32) {
  proved require @season == :bargaining

  is_busy = @post.letters.size > few_letters
  news = @post.step(edit @market, edit @story, seconds)
  for item in news { @traces.note(item, is_busy) }
  if not news.is_empty() { @send_letters() }
  if @market.is_settled() { @season = :settled(0) }
}

fn World.send_letters(edit self) {
  @post.send(@market, (field, mill) => @atlas.route(@valley, field, mill))
}

// Changes the roads, the mills and the chosen crops, and has the market take it from there. A
// change `is_mid_drag` if the viewer hasn't let go since the last one.
pub fn World.rebuild(edit self, take plan: Layout, is_mid_drag: Bool = false) {
  require plan.chosen_crops.size == @crops.size

  // The change is made as it was asked for, and alters neither this year's sowing nor the next one.
  claim @layout == plan and @has_sowing_of(old self)

  // Nothing changes the land.
  claim identical(@valley, old @valley)

  // Asking for what's there already is no change at all.
  claim if plan == old @layout { identical(self, old self) }

  // A change lets the haul go on, calls it back or ends the year.
  claim if plan != old @layout { @keeps_or_ends_haul_of(old self) }

  // No leak springs in the year of a change, and a drag's next notch can carry on from it.
  claim if plan != old @layout { not @is_quiet() and @year_of_last_change == @year }

  // A change begins a story or joins one, and one drag is one story.
  claim if plan != old @layout { @carries_story_on_from(old self, is_mid_drag) }

  // A year that a change begins is told of until its offers first settle.
  claim @is_opening_with_change()
    == (not @market.is_settled() and (@year > old @year or old @is_opening_with_change()))

  // A field's crop changes only with its own choice.
  claim every field, crop in old @crops {
    if plan.chosen_crops[field] == old @layout.chosen_crops[field] { @crops[field] == crop }
  }

  // A change doesn't start the market over. If it has the same mills and farms, nobody moves.
  claim if @market.has_parties_of(old @market) { @market == old @market }

  // If the viewer alters no mill's grain or places, no crop and no distance, then nobody moves.
  claim if plan.mills() == old @layout.mills()
      and @atlas.farms(@valley, @crops) == old @atlas.farms(@valley, @crops) {
    @market == old @market
  }

  // A mill gains or loses just the places that the viewer gave or took, even in the year of a leak.
  claim every mill in 0..mill_count {
    if plan.sites[mill] is some(site) and old @layout.sites[mill] is some(was) {
      @market.mills[mill].places - old @market.mills[mill].places == site.places - was.places
    }
  }

  if plan == @layout { return }
  if @market.is_settled() {
    is_same_drag = is_mid_drag and @year_of_last_change == @year
    if not is_same_drag { @begin_story() }
    @change_began_year = false
  }

  // The carts are called back, and go on as they were if the change makes no difference to them.
  (season, haul) = (replace(edit @season, :bargaining), replace(edit @haul, Haul {}))
  standings = @market.standings()
  @adopt(plan)
  if @can_go_on(haul, standings) {
    (@season, @haul) = (season, haul)
  } else if haul.has_a_load_in() {
    // A load can't be taken back, so the harvest stands and the next year begins.
    (@year, @change_began_year) = (@year + 1, true)
  }

  @year_of_last_change = @year
}

fn World.begin_story(edit self) {
  @story = Story.new(Still.new(Setting.new(@layout, @leak, @market), @market))
}

// Puts a layout in place. A leak lasts through any change, unless its mill is pulled down.
fn World.adopt(edit self, take plan: Layout) {
  proved require @season == :bargaining and plan.chosen_crops.size == @crops.size

  if @leak is some(mill) and plan.sites[mill] is none { @leak = none }
  @atlas = Atlas.new(@valley, plan)
  @layout = plan
  @crops = @layout.crops(@sown)
  revise(edit @market, edit @story, edit @traces, @layout, @leak, @atlas.farms(@valley, @crops))
  @post.drop_strays(letter => @atlas.find_route(@valley, letter.field, letter.mill) != letter.route)
  @send_letters()
}

// Carries the market over a change or a leak, and has the story and the traces hear of it. It takes
// a World's parts, since the World doesn't keep its claims until this is done.
fn revise(
  edit market: Market,
  edit story: Story?,
  edit traces: Traces,
  plan: Layout,
  leak: MillId?,
  farms: [Farm],
) {
  proved require if story is some(it) { it.last().shows(market) }
  proved require if leak is some(mill) { plan.sites[mill] is not none }

  before = market.standings()
  market = market.revised(leaks.with_leak(plan.mills(), leak), farms)
  if edit story is some(it) { it.note_revision(Setting.new(plan, leak, market), market) }
  traces.note_revision(before, market)
}

// Whether growers are settled where they stood, and each cart still has its route and its crop.
fn World.can_go_on(self, haul: Haul, standings: [Standing]) -> Bool {
  @market.is_settled()
    and @market.standings() == standings
    and haul.carts.all(cart => @atlas.route(@valley, cart.field, cart.mill) == cart.route)
    and haul.carts.all(cart => @crops[cart.field] == cart.grain)
}

// Only the viewer changes the mills, the roads and the chosen crops, and nothing changes the land.
spec fn World.has_map_of(self, before: World) -> Bool {
  @layout == before.layout and identical(@valley, before.valley)
}

// After a change, either the haul goes on just as it was, or bargaining begins again. That's in the
// next year if any load was in.
spec fn World.keeps_or_ends_haul_of(self, before: World) -> Bool {
  has_same_routes = every cart in before.haul.carts {
    @atlas.find_route(@valley, cart.field, cart.mill) == cart.route
  }

  has_same_crops = every cart in before.haul.carts {
    @crops[cart.field] == before.crops[cart.field]
  }

  moves_nobody = @market.is_settled() and @market.standings() == before.market.standings()
  if moves_nobody and has_same_routes and has_same_crops {
    identical(@season, before.season) and identical(@haul, before.haul) and @year == before.year
  } else {
    was_any_in = any cart in before.haul.carts { cart.has_delivered() }
    @season == :bargaining and @haul.carts.is_empty() and @year == before.year + Int(was_any_in)
  }
}

// How many growers stand somewhere else since the latest disturbance, if there has been one.
pub fn World.moved_count(self) -> Int? { @story.map(story => story.moved().size) }

// Whether a change began this year, and its offers have yet to settle for the first time.
pub fn World.is_opening_with_change(self) -> Bool {
  @change_began_year and not @market.is_settled()
}

// Settles the market without waiting for the letters.
pub fn World.hurry(edit self) {
  claim @market.is_settled() and @has_map_of(old self) and @keeps_story_of(old self)
  claim @is_quiet() == old @is_quiet()

  story.settle(edit @market, edit @story)
  @send_letters()
}
