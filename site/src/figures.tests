import ./report { kilometers }
import ./trials {
  cornflower, demolish, draw_shortcut, favor, leaking_valley, marigold, poppy, resize,
  run_until_settled, settled_valley, story_of,
}
import ./world { World }

fn verdict_of(world: World) -> Verdict { compare(story_of(world).first(), story_of(world).last()) }

fn Figures.shown(self) -> (Int, Int, Text) { (@placed, @at_nearest, kilometers(@meters)) }

test "each change to the first valley has its figures, and its growers better and worse off" {
  var world = settled_valley()
  (trial, after, better_and_worse) = each(
    ("more", (170, 153, "131.35 km"), (4, 0)),
    ("fewer", (168, 150, "128.74 km"), (0, 2)),
    ("road", (169, 151, "128.73 km"), (2, 0)),
    ("undone", (169, 151, "129.44 km"), (0, 0)),
    ("pulled down", (136, 119, "103.42 km"), (0, 44)),
  )

  match trial {
    "more" => resize(edit world, poppy, 1)
    "fewer" => resize(edit world, poppy, -1)
    "road" => draw_shortcut(edit world)
    "undone" => for by in [-1, 1] { resize(edit world, poppy, by) }
    else => demolish(edit world, poppy)
  }

  world.hurry()
  verdict = verdict_of(world)
  expect verdict.before.shown() == (169, 151, "129.44 km")
  expect verdict.after.shown() == (after.0, after.1, Text(after.2))
  expect (verdict.better_off, verdict.worse_off) == better_and_worse
}

test "a new taste leaves one grower better off and one worse" {
  var world = settled_valley()
  favor(edit world, marigold, :maize)
  run_until_settled(edit world)
  expect (verdict_of(world).better_off, verdict_of(world).worse_off) == (1, 1)
}

test "a leak shortens the total, and yet helps nobody" {
  var world = leaking_valley()
  run_until_settled(edit world)
  verdict = verdict_of(world)
  expect verdict.before.shown() == (169, 152, "126.75 km")
  expect verdict.after.shown() == (168, 151, "122.91 km")
  expect (verdict.better_off, verdict.worse_off) == (0, 4)
}

test "a grower that moves between two mills that tie is at its nearest, and no worse off" {
  world = settled_valley()
  var setting = stills.Setting.new(world.layout, none, world.market)
  setting.farms[0].distances = [70, 70, none, none, none, none, none, none, none]
  before = Still.new(setting, world.market)
  var (first, second) = (copy before, copy before)
  (first.places[0], second.places[0]) = (:held(poppy), :held(cornflower))
  verdict = compare(first, second)
  expect verdict.before == verdict.after and (verdict.better_off, verdict.worse_off) == (0, 0)
}
