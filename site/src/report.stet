// What the page says about the world, in words and figures.
import ./world { World }

pub fn headline(world: World) -> Text {
  match world.season {
    :bargaining if world.post.letters.any(letter => letter.errand == :call) =>
      "Mills with room are calling growers from their waiting lists."
    :bargaining if world.moved_count() is not none =>
      "Growers who lost their places are trying their next choices."
    :bargaining => "Offers travel out, and each mill holds its favorites."
    :settled(_) => "Settled: no grower and mill would both rather have each other."
    :hauling => "The carts roll along the settled routes."
    :night(_) => "The harvest is in. Next year, the crops will be different."
  }
}

pub data Tally { placed: Int, applying: Int, unplaced: Int, moved: Int? }

pub fn tally(world: World) -> Tally {
  standings = world.market.standings()
  Tally {
    placed: standings.count(standing => standing is :held(_)),
    applying: standings.count(standing => standing is :applying(_)),
    unplaced: standings.count(standing => standing == :unplaced),
    moved: world.moved_count(),
  }
}
