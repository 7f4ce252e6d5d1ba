// Deferred acceptance, one offer at a time and in any order. A market that starts afresh needs
// nothing more. After a change, a mill may have room for a grower that it turned away, so mills
// call growers back from their waiting lists before any more offers are answered.
import ./growers {
  Grower, Standing, all_fit, all_have_roads, apply_to, held_count, is_treated_fairly, least_wanted,
  seats_nobody_new,
}
import ./revision
import ./tastes { Farm, Mill, MillId, mill_count, rank_at }

// These claims hold at every step, and promises.stet draws the brief's rules from them.
pub type Market { pub readonly mills: [Mill; mill_count], pub readonly growers: List<Grower> }
  claim all_fit(@mills, @growers)
  claim all_have_roads(@growers)
  claim every waiter in @growers { is_treated_fairly(@mills, @growers, waiter) }

// Every grower begins by applying to its nearest mill.
pub fn Market.new(mills: [Mill; mill_count], farms: [Farm]) -> Market {
  claim result.mills == mills and result.growers.map(grower => grower.farm) == farms
  claim not result.has_calls_to_make()

  Market {
    mills,
    growers: farms.map(farm => Grower { farm, standing: apply_to(farm.first_choice()) }),
  }
}

pub fn Market.standings(self) -> List<Standing> { @growers.map(grower => grower.standing) }

// How many growers stand somewhere else than they did.
pub fn Market.count_moved_since(self, before: [Standing]) -> Int {
  List
    .filled_by(before.size, id => @growers[id].standing != before[id])
    .count(has_moved => has_moved)
}

pub fn Market.held_at(self, mill: MillId) -> Int { held_count(@growers, mill) }

pub fn Market.room_at(self, mill: MillId) -> Int { @mills[mill].places - @held_at(mill) }

fn Market.has_call_to_make(self, mill: MillId) -> Bool {
  @room_at(mill) > 0 and @growers.any(grower => grower.waits_for(mill))
}

// The nearest mill that has a free place, of those that a grower waits for.
pub fn Market.nearest_with_room_for(self, grower: Grower) -> MillId? {
  List
    .filled_by(mill_count, mill => MillId(mill))
    .filter(mill => grower.waits_for(mill) and @room_at(mill) > 0)
    .min_by(mill => grower.farm.rank_of(mill))
}

// Whether some mill has both a free place and a waiting list.
pub fn Market.has_calls_to_make(self) -> Bool {
  for mill in 0..mill_count {
    if @has_call_to_make(mill) { return true }
  }

  false
}

pub fn Market.is_settled(self) -> Bool {
  not @growers.any(grower => grower.standing is :applying(_)) and not @has_calls_to_make()
}

pub type Answer = held | refused | held_in_place_of(Size)

// Has a mill answer a grower's offer. It's none if the grower has made no offer, or if it has to
// wait because waiting lists come first.
pub fn Market.answer(edit self, id: Size) -> Answer? {
  require id < @growers.size
  claim (result is none) == old (@growers[id].standing is not :applying(_) or @has_calls_to_make())
  claim @has_parties_of(old self)
  claim if result is none {
    identical(self, old self)
  } else {
    @hope() < old @hope() and not @has_calls_to_make()
  }

  // The answer tells all that happened, and in a tie a mill keeps the cart that it has.
  claim if old @growers[id].standing is :applying(mill) and result is some(answer) {
    (@growers[id].standing == :held(mill)) == (answer != :refused)
      and every other, before in old @growers {
        if answer == :held_in_place_of(other) {
          before.standing == :held(mill)
            and @growers[other].standing is not :held(_)
            and rank_at(@mills, mill, @growers[id].farm) < rank_at(@mills, mill, before.farm)
        } else {
          other == id or @growers[other] == before
        }
      }
  }

  :applying(mill) = @growers[id].standing else return none
  if @has_calls_to_make() { return none }
  if @room_at(mill) > 0 {
    @growers[id].standing = :held(mill)
    return :held
  }

  if least_wanted(@mills, @growers, mill) is some(rival)
      and rank_at(@mills, mill, @growers[id].farm) < rank_at(@mills, mill, @growers[rival].farm) {
    @growers[rival] = @growers[rival].turned_away()
    @growers[id].standing = :held(mill)
    return :held_in_place_of(rival)
  }

  @growers[id] = @growers[id].turned_away()
  :refused
}

// The growers on a mill's waiting list that it has room for, with the most wanted first.
pub fn Market.wanted_by(self, mill: MillId) -> List<Size> {
  claim result.is_empty() == not @has_call_to_make(mill)
  claim if result.first() is some(id) { id < @growers.size and @is_next_call(mill, id) }

  var waiting = List<Size>()
  for id, grower in @growers {
    invariant every other in waiting { other < id and @growers[other].waits_for(mill) }
    invariant every other in 0..id {
      if @growers[other].waits_for(mill) { waiting.has(other) }
    }

    if grower.waits_for(mill) { waiting.push(id) }
  }

  waiting.sort_by(id => rank_at(@mills, mill, @growers[id].farm))
  waiting.truncate(@room_at(mill))
  waiting
}

fn Market.is_next_call(self, mill: MillId, id: Size) -> Bool {
  require id < @growers.size

  rank = rank_at(@mills, mill, @growers[id].farm)
  @room_at(mill) > 0
    and @growers[id].waits_for(mill)
    and @growers.all(
      other => not other.waits_for(mill) or rank <= rank_at(@mills, mill, other.farm)
    )
}

// A mill with a free place calls a grower from its waiting list, who gives up any place that it
// had. This does nothing, and returns false, if the mill would rather call someone else.
pub fn Market.call(edit self, mill: MillId, id: Size) -> Bool {
  require id < @growers.size
  claim result == old @is_next_call(mill, id)
  claim @has_parties_of(old self)
  claim if result { @regret() < old @regret() } else { identical(self, old self) }

  if not @is_next_call(mill, id) { return false }
  @growers[id].standing = :held(mill)
  true
}

// What came of an offer or a call.
pub type News =
  | held(field: Size, mill: MillId)
  | refused(field: Size, mill: MillId)
  | displaced(field: Size, mill: MillId, by: Size)
  | called(field: Size, mill: MillId, left: MillId?)

// Whether this is all that happened between two markets.
pub spec fn News.tells(self, before: Market, after: Market) -> Bool {
  (was, now) = (before.growers, after.growers)
  after.has_parties_of(before) and match self {
    :held(field, mill) => after.differs_only_in(before, field, field)
      and was[field].standing == :applying(mill)
      and now[field].standing == :held(mill)
    :refused(field, mill) => after.differs_only_in(before, field, field)
      and was[field].standing == :applying(mill)
      and now[field].standing is not :held(_)
    :displaced(field, mill, by) => after.differs_only_in(before, field, by)
      and was[by].standing == :applying(mill)
      and now[by].standing == :held(mill)
      and was[field].standing == :held(mill)
      and now[field].standing is not :held(_)
      and rank_at(before.mills, mill, was[by].farm) < rank_at(before.mills, mill, was[field].farm)
    :called(field, mill, _) => after.differs_only_in(before, field, field)
      and was[field].standing != :held(mill)
      and now[field].standing == :held(mill)
  }
}

pub spec fn Market.differs_only_in(self, before: Market, one: Size, other: Size) -> Bool {
  one < @growers.size and other < @growers.size and every id, grower in @growers {
    id == one or id == other or before.growers.get(id) == grower
  }
}

// These do as `answer` and `call` do, and are none where those do nothing.
pub fn Market.hear_offer(edit self, id: Size) -> News? {
  require id < @growers.size
  claim if result is some(news) { news.tells(old self, self) } else { identical(self, old self) }

  :applying(mill) = @growers[id].standing else return none
  match try @answer(id) {
    :held => :held(id, mill)
    :refused => :refused(id, mill)
    :held_in_place_of(rival) => :displaced(rival, mill, id)
  }
}

pub fn Market.hear_call(edit self, mill: MillId, id: Size) -> News? {
  require id < @growers.size
  claim if result is some(news) { news.tells(old self, self) } else { identical(self, old self) }

  left = if @growers[id].standing is :held(own) { some(own) } else { none }
  if @call(mill, id) { :called(id, mill, left) } else { none }
}

// Makes the next call, or if there's none, answers the first open offer.
pub fn Market.advance(edit self) -> News? {
  claim (result is none) == old @is_settled()
  claim if result is some(news) { news.tells(old self, self) } else { identical(self, old self) }
  claim if result is not none { @work_left() < old @work_left() }

  if @growers.find_where(grower => grower.standing is :applying(_)) is some(id)
      and @hear_offer(id) is some(news) {
    return news
  }

  (mill, id) = try @next_call()
  @hear_call(mill, id)
}

// Makes every call and answers every offer, without waiting for any of them to travel.
pub fn Market.settle(edit self) {
  claim terminates
  claim never panics
  claim @is_settled() and @has_parties_of(old self)
  claim if old @is_settled() { identical(self, old self) }

  while @advance() is not none {
    decreases @work_left()
  }
}

fn Market.next_call(self) -> (MillId, Size)? {
  claim (result is none) == not @has_calls_to_make()
  claim if result is some((mill, id)) { id < @growers.size and @is_next_call(mill, id) }

  for mill in 0..mill_count {
    if @wanted_by(mill).first() is some(id) { return (mill, id) }
  }

  none
}

// The market after mills, roads or crops have changed. Growers stay where they stand if they fairly
// can, so that a small change begins as a small disturbance.
pub fn Market.revised(self, mills: [Mill; mill_count], farms: [Farm]) -> Market {
  require farms.size == @growers.size
  claim result.mills == mills and result.growers.map(grower => grower.farm) == farms
  claim seats_nobody_new(result.growers, @growers)
  claim if mills == @mills and farms == @growers.map(grower => grower.farm) { result == self }

  Market { mills, growers: revision.carry_over(mills, farms, @growers) }
}

// Whether two markets have the same mills and farms, wherever their growers stand.
pub spec fn Market.has_parties_of(self, other: Market) -> Bool {
  @mills == other.mills
    and @growers.size == other.growers.size
    and every id, grower in @growers { grower.farm == other.growers[id].farm }
}

// The calls come first, and outweigh all the offers that could follow. An answer never frees a
// place, so there are no more calls after one.
pub spec fn Market.work_left(self) -> Int {
  most_hope = @growers.size * (tastes.rank_of_no_mill + 1)
  if @has_calls_to_make() { most_hope + 1 + @regret() } else { @hope() }
}

// Each call moves a grower up its list, so this falls, and the calls have to end.
spec fn Market.regret(self) -> Int { @growers.sum(grower => grower.rank()) }

// Each answer seats a grower or moves one down its list, so this falls, and the offers have to end.
spec fn Market.hope(self) -> Int {
  @growers.sum(
    grower => tastes.rank_of_no_mill - grower.rank() + Int(grower.standing is :applying(_))
  )
}
