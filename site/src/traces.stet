// What lingers in the picture after the market has moved on. None of it affects the market.
import math { tau }
import ./growers { Standing }
import ./haul { Haul }
import ./market { Market, News }
import ./post { refusal_seconds }
import ./tastes { MillId, mill_count }

pub const thread_seconds: F32 = 14

// Sails turn at these speeds, in radians a second.
const idle_speed: F32 = 0.35
const grinding_speed: F32 = 2.6

// A field shows `now`, which has been spreading over `before` for `age` seconds.
pub data Coat { now: Standing, before: Standing, age: F32 }

// A refusal that's flying home.
pub data Slip { field: Size, mill: MillId, age: F32 = 0 }

// One link of a chain: a move by the grower at `from` made the one at `to` move.
pub data Thread { from: Size, to: Size, age: F32 = 0 }

pub data Sails { angle: F32 = 0, speed: F32 = idle_speed }

// `mown` is how much of each field is stubble. `last_to_leave` is the grower whose place each mill
// has yet to fill.
pub type Traces {
  pub readonly coats: List<Coat>,
  pub readonly slips: List<Slip> = [],
  pub readonly threads: List<Thread> = [],
  pub readonly mown: List<F32>,
  pub readonly sails: [Sails; mill_count] = [Sails {}; mill_count],
  last_to_leave: [Size?; mill_count] = [none; mill_count],
}

pub fn Traces.new(market: Market) -> Traces {
  Traces {
    mown: List.filled(market.growers.size, 0),
    coats: market.growers.map(grower => Coat {
      now: grower.standing,
      before: grower.standing,
      age: 9,
    }),
  }
}

// Threads are left out while the post is busy, since they'd only make a tangle.
pub fn Traces.note(edit self, news: News, is_busy: Bool) {
  match news {
    :held(_, _) => {}
    :refused(field, mill) => @slips.push(Slip { field, mill })
    :displaced(field, mill, by) => {
      @slips.push(Slip { field, mill })
      if not is_busy { @threads.push(Thread { from: by, to: field }) }
    }
    :called(field, mill, left) => {
      if @last_to_leave[mill].take() is some(from) and not is_busy {
        @threads.push(Thread { from, to: field })
      }

      if left is some(vacated) { @last_to_leave[vacated] = field }
    }
  }
}

// Shows a refusal for each grower that a change has turned out of its place. Those that were in the
// air go, since their mills may have.
pub fn Traces.note_revision(edit self, before: [Standing], market: Market) {
  @slips.clear()
  for field, grower in market.growers {
    if before[field] is :held(mill)
        and grower.standing != before[field]
        and grower.waits_for(mill) {
      @slips.push(Slip { field, mill })
    }
  }
}

// Each field's coat is for the mill that holds it, or says that it's unplaced or still applying.
pub spec fn Traces.shows(self, market: Market) -> Bool {
  @coats.size == market.growers.size and every id, grower in market.growers {
    if grower.standing is :applying(_) {
      @coats[id].now is :applying(_)
    } else {
      @coats[id].now == grower.standing
    }
  }
}

pub fn Traces.step(edit self, market: Market, harvest: Haul, seconds: F32) {
  claim @coats.size == old @coats.size
  claim if @coats.size == market.growers.size { @shows(market) }

  @repaint(market, seconds)
  @follow_harvest(harvest, seconds)
  for edit slip in @slips { slip.age += seconds }
  for edit thread in @threads { thread.age += seconds }
  @slips.retain(slip => slip.age < refusal_seconds)
  @threads.retain(thread => thread.age < thread_seconds)
  if market.is_settled() { @last_to_leave = [none; mill_count] }
}

pub fn Traces.repaint(edit self, market: Market, seconds: F32) {
  for id, edit coat in @coats {
    standing = market.growers[id].standing
    is_still_applying = standing is :applying(_) and coat.now is :applying(_)
    if standing != coat.now and not is_still_applying {
      coat = Coat { now: standing, before: coat.now, age: 0 }
    }

    coat.age += seconds
  }
}

// Stubble grows back once its cart is gone, and sails speed up as grain comes in.
fn Traces.follow_harvest(edit self, harvest: Haul, seconds: F32) {
  for edit part in @mown { part = max(part - seconds, 0) }
  for cart in harvest.carts { @mown[cart.field] = cart.mown() }
  for mill in 0..mill_count {
    edit sails = @sails[mill]
    wanted = if harvest.delivered_to(mill) > 0 { grinding_speed } else { idle_speed }
    sails.speed += (wanted - sails.speed) * min(seconds * 0.5, 1)
    sails.angle = (sails.angle + sails.speed * seconds).floor_mod(tau)
  }
}
