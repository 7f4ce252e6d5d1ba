import ./trials { marigold, poppy, settled_valley }

fn told(land: Valley, first: Layout, plans: [Layout]) -> List<Text> {
  through(land, first, plans).map(it => it.words(List.filled(land.fields.size, Grain.oats)))
}

fn with_places(take plan: Layout, mill: MillId, places: layout.Places) -> Layout {
  if edit plan.sites[mill] is some(site) { site.places = places }
  plan
}

test "a run of resizing is told by where it began, turned back and ended" {
  world = settled_valley()
  (land, first) = (world.valley, world.layout)
  run = [32, 30, 1, 2, 40, 33].map(places => with_places(first, poppy, places))
  expect told(land, first, run[..3]) == ["Poppy Mill goes from 33 places to 1."]
  expect told(land, first, run) == ["Poppy Mill goes from 33 places to 1, then to 40, then to 33."]
  expect told(land, run[2], [run[3], with_places(run[3], marigold, 5)])
    == ["Poppy Mill goes from 1 place to 2.", "Marigold Mill goes from 28 places to 5."]
}

test "each kind of change is told, in the order that they were made" {
  world = settled_valley()
  (land, first) = (world.valley, world.layout)
  site = first.sites[poppy] else panic("it's built")
  var plan = copy first, plans = List<Layout>()
  for next in [
    some(Site { ..site, favorite: :oats }),
    Site { ..site, favorite: :oats, corner: site.corner + 1 },
    none,
    site,
  ] {
    plan.sites[poppy] = next
    plans.push(plan)
  }

  expect told(land, first, plans) == [
    "Poppy Mill changes its taste from wheat to oats.",
    "Poppy Mill is moved.",
    "Poppy Mill is pulled down.",
    "Poppy Mill is built, with 33 places and a taste for wheat.",
  ]

  expect first.is_road[..4] == [true, false, false, true]
  plan.pave([0, 1, 2])
  plan.cut([3])
  meters = land.network.lanes.map(lane => lane.meters)
  expect through(land, first, [plan]) == [:paved(meters[1] + meters[2]), :cut(meters[3])]
  expect [Alteration.paved(1234), :cut(90)].map(it => it.words([]))
    == ["1.23 km of road is laid.", "0.09 km of road is cut."]
}

test "a choice of crop says what was chosen, and gives both grains if the crop changed" {
  world = settled_valley()
  var plan = copy world.layout, plans = List<Layout>()
  for choice in [some(Grain.oats), none, :wheat, :maize, none] {
    plan.chosen_crops[1] = choice
    plans.push(plan)
  }

  expect told(world.valley, world.layout, plans) == [
    "Bramcroft still grows oats, and is set to grow oats every year.",
    "Bramcroft still grows oats, and is set to Rotate.",
    "Bramcroft changes from oats to wheat, and is set to grow wheat every year.",
    "Bramcroft changes from wheat to maize, and is set to grow maize every year.",
    "Bramcroft changes from maize to oats, and is set to Rotate.",
  ]
}
