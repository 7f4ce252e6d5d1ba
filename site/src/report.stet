// What the page says about the world, in words and figures.
import ./growers { Grower }
import ./liveries { name_of }
import ./story { Story }
import ./tastes { MillId, mill_count }
import ./world { World }

const settled_words = "Settled: no grower and mill would both rather have each other."
const new_year_words = "Your change begins a new year, and growers are making new offers."
const hauling_words = "The carts roll along the settled routes."
const night_words = "The harvest is in. Next year, the crops will be different."

pub fn headline(world: World) -> Text {
  claim (result == settled_words or result == hauling_words or result == night_words)
    == world.market.is_settled()
  claim (result == new_year_words) == world.is_opening_with_change()
  claim if result == hauling_words { world.haul.carries_out(world.market.standings()) }

  match world.season {
    // A change can settle at once, and the season catches up only when time moves on.
    :bargaining if world.market.is_settled() => settled_words
    :bargaining if world.is_opening_with_change() => new_year_words
    :bargaining if world.is_quiet() and world.leak is some(mill) =>
      "A leak closes one place at {name_of(mill)}. Watch where that cart goes."
    :bargaining if world.post.letters.any(letter => letter.errand == :call) =>
      "Mills with room are calling growers from their waiting lists."
    :bargaining if world.moved_count() is not none =>
      "The valley has changed, and growers are making new offers."
    :bargaining => "Offers travel out, and each mill holds its favorites."
    :settled(_) => settled_words
    :hauling => hauling_words
    :night(_) => night_words
  }
}

pub data Tally { placed: Int, applying: Int, unplaced: Int, moved: Int? }

pub fn tally(world: World) -> Tally {
  claim result.placed + result.applying + result.unplaced == world.valley.fields.size
  claim result.unplaced == world.market.growers.count(grower => grower.standing == :unplaced)
  claim result.placed == world.market.growers.count(grower => grower.standing is :held(_))

  standings = world.market.standings()
  Tally {
    placed: standings.count(standing => standing is :held(_)),
    applying: standings.count(standing => standing is :applying(_)),
    unplaced: standings.count(standing => standing == :unplaced),
    moved: world.moved_count(),
  }
}

// The tally as it stood at a step of a story.
pub fn tally_at(story: Story, number: Size) -> Tally {
  require number < story.stills.size
  claim result.placed + result.applying + result.unplaced == story.stills[number].places.size

  still = story.stills[number]
  Tally {
    placed: still.places.count(place => place is :held(_)),
    applying: still.places.count(place => place == :applying),
    unplaced: still.places.count(place => place == :unplaced),
    moved: still.moved_since(story.first()).size,
  }
}

pub fn kilometers(meters: Int, digits: Int = 2) -> Text {
  "{(F64(meters) / 1000).to_fixed(digits)} km"
}

pub fn about_mill(world: World, mill: MillId) -> Text {
  favorite = world.market.mills[mill].favorite
  held = world.market.growers.filter(grower => grower.standing == :held(mill))
  liked = held.count(grower => grower.farm.grain == favorite)
  waiting = world.market.growers.count(grower => grower.waits_for(mill))
  leak = if world.leak == mill { " A leak has closed one place." } else { "" }
  "It holds {held.size.with_noun("cart", "carts")}, {liked} of {favorite.name}, and has {waiting} on its waiting list.{leak}"
}

pub fn about_field(world: World, id: Size) -> Text {
  require id < world.market.growers.size
  claim if result.ends_with("carts.") {
    every mill in 0..mill_count {
      if world.market.growers[id].waits_for(mill) {
        world.market.held_at(mill) == world.market.mills[mill].places
      }
    }
  }

  // A mill that holds nothing can't have chosen other carts, and the card says what happened to it.
  claim if result.ends_with("carts.") {
    any mill in 0..mill_count {
      world.market.growers[id].waits_for(mill) and world.market.held_at(mill) > 0
    }
  }

  claim every mill in 0..mill_count {
    if result.ends_with("carts.")
        and world.market.growers[id].waits_for(mill)
        and world.market.held_at(mill) == 0 {
      result.contains("a leak has closed {name_of(mill)}'s only place")
    }
  }

  grower = world.market.growers[id]
  first_choice =
    grower.farm.first_choice() else return "It's unplaced, since no road leads from it to a mill."
  with_room = world.market.nearest_with_room_for(grower)
  match grower.standing {
    :held(mill) if mill == first_choice => "It goes to {name_of(mill)}, which is its nearest."
    :held(mill) if with_room is some(nearer) =>
      "It goes to {name_of(mill)} for now, but {name_of(nearer)} is nearer and has room."
    :held(mill) => {
      reason = why_turned_away(world, grower, "the nearer ones", "the other nearer ones")
      "It goes to {name_of(mill)}, since {reason}"
    }
    :applying(mill) => "It's waiting to hear from {name_of(mill)}."
    :unplaced if with_room is some(mill) => "It's unplaced for now, but {name_of(mill)} has room."
    :unplaced => {
      reason = why_turned_away(world, grower, "every mill in reach", "every other mill in reach")
      "It's unplaced, since {reason}"
    }
  }
}

// Why the mills that a grower waits for have no room. They're called `all`, or `the_rest` if a leak
// has shut one of them.
fn why_turned_away(world: World, grower: Grower, all: Str, the_rest: Str) -> Text {
  if world.leak is some(shut) and world.market.mills[shut].places == 0 and grower.waits_for(shut) {
    leak = "a leak has closed {name_of(shut)}'s only place"
    for mill in 0..mill_count {
      if mill != shut and grower.waits_for(mill) {
        return "{leak}, and {the_rest} chose other carts."
      }
    }

    return "{leak}."
  }

  "{all} chose other carts."
}
