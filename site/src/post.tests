import ./trials { poppy, resize, run_until }
import ./world { World }

fn Letter.ends(self) -> (Vec2, Vec2) {
  (Letter { ..self, age: 0 }.position(), Letter { ..self, age: @travel_seconds() }.position())
}

test "an offer goes from a house to a mill, and a call goes the other way" {
  var world = World.new(1, 1.8)
  offer = copy world.post.letters[0]
  world.hurry()
  resize(edit world, poppy, 1)
  call = world.post.letters[0]
  expect offer.errand == :offer and call.errand == :call

  (from, to) = offer.ends()
  expect from == world.valley.fields[offer.field].house
  expect (to - world.position_of(offer.mill)).length() < 0.01
  (caller, called) = call.ends()
  expect (caller - world.position_of(poppy)).length() < 0.01
  expect called == world.valley.fields[call.field].house
}

test "no offer is answered while a call is on the road, however long the frame" {
  var world = World.new(1, 1.8)
  run_until(edit world, it => it.market.growers.any(grower => grower.waits_for(poppy)))
  resize(edit world, poppy, 1)

  // The call is put ahead of the offers, so that they would find the market ready for them.
  var post = Post { letters: world.post.letters.sorted_by(letter => letter.errand == :offer) }
  var market = copy world.market, story = copy world.story
  news = post.step(edit market, edit story, 60)
  expect news.size == 1 and news[0] is :called(_, trials.poppy, _)
  expect not market.has_calls_to_make() and not post.letters.is_empty()
}
