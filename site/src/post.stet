// Letters on the roads. The market hears an offer or a call only when its letter arrives.
import shading { Vec2, random, smoothstep }
import ./atlas { Route }
import ./market { Market, News }
import ./story { Story, keeps_up }
import ./tastes { MillId, mill_count }

// A grower writes again once a refusal has had this long to come home.
pub const refusal_seconds: F32 = 0.55

// An offer goes from a field to a mill, and a call goes the other way.
pub type Errand = offer | call

// `age` is negative until it sets out. `route` always begins at the field.
pub data Letter { errand: Errand, field: Size, mill: MillId, route: Route, age: F32 }

// A long way is traveled faster, so that nobody waits long for the last few letters.
pub fn Letter.travel_seconds(self) -> F32 { 0.3 + @route.length.sqrt() * 0.12 }

// Where it is, or where it was some seconds ago.
pub fn Letter.position(self, ago: F32 = 0) -> Vec2 {
  progress = smoothstep(0, @travel_seconds(), @age - ago)
  @route.at(@route.length * (if @errand == :offer { progress } else { 1 - progress }))
}

fn Letter.has_arrived(self) -> Bool { @age >= @travel_seconds() }

pub type Post { pub readonly letters: List<Letter> = [] }

// The year's first offers leave from the nearest fields first, so that territories spread outward.
pub fn Post.open(market: Market, route_of: fn(Size, MillId) -> Route) -> Post {
  var post = Post {}
  post.send(market, route_of)
  for edit letter in post.letters {
    letter.age = -0.3 - letter.route.length * 0.13 - random(letter.field) * 1.2
  }

  post
}

// Has one letter on the road for each offer and call that's due, and no others.
pub fn Post.send(edit self, market: Market, route_of: fn(Size, MillId) -> Route) {
  var delays = Map<(Errand, Size, MillId), F32>()
  for field, grower in market.growers {
    if grower.standing is :applying(mill) { delays[(:offer, field, mill)] = refusal_seconds }
  }

  for mill in 0..mill_count {
    for turn, field in market.wanted_by(mill) { delays[(:call, field, mill)] = F32(turn) * 0.15 }
  }

  @letters.retain(
    letter => delays.swap_remove((letter.errand, letter.field, letter.mill)) is not none
  )
  for due, delay in delays {
    (errand, field, mill) = due
    @letters.push(Letter { errand, field, mill, route: route_of(field, mill), age: -delay })
  }
}

// Takes back each letter whose road has changed under it.
pub fn Post.drop_strays(edit self, is_stray: fn(Letter) -> Bool) {
  @letters.retain(letter => not is_stray(letter))
}

// Moves the letters on, and hands the market those that have arrived. One that the market isn't
// ready for waits where it is. If there's any news, `send` has to be called before this is again.
pub fn Post.step(edit self, edit market: Market, edit story: Story?, seconds: F32) -> List<News> {
  proved require if story is some(it) { it.last().shows(market) }
  claim market.has_parties_of(old market) and keeps_up(story, old story, market)

  var news = List<News>()
  for edit letter in @letters { letter.age += seconds }
  are_offers_heard = @letters.all(letter => letter.errand == :offer)
  @letters.retain(letter => {
    invariant market.has_parties_of(old market) and keeps_up(story, old story, market)

    if not letter.has_arrived() or (letter.errand == :offer and not are_offers_heard) {
      return true
    }

    item = letter.deliver(edit market) else return true
    if edit story is some(it) { it.note(item, market) }
    news.push(item)
    false
  })

  news
}

fn Letter.deliver(self, edit market: Market) -> News? {
  claim if result is some(news) {
    news.tells(old market, market)
  } else {
    identical(market, old market)
  }

  match @errand {
    :offer => market.hear_offer(@field)
    :call => market.hear_call(@mill, @field)
  }
}
