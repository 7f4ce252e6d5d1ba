import shading { vec2 }
import ./liveries { Livery }
import ./trials { farm, fresh_valley, under }

// A valley has about 175 farms.
test "no two farms share a name, however many there are, and none is named for a mill" {
  all = List.filled_by(2000, field => of_farm(field))
  expect Set.of(all).size == all.size
  expect all[..3] == ["Ashby", "Bramcroft", "Claydale"]
  for livery in Livery.all { expect not all.any(name => name.contains(livery.title)) }
}

test "the farms that other tests name are at these points of the first valley" {
  world = fresh_valley()
  for (name, x, y) in [
    ("Claywick", 481, 481),
    ("Crowacre", 964, 564),
    ("Elmstead", 1197, 215),
    ("Foxholt", 908, 364),
    ("Greenley", 933, 410),
    ("Ivybank", 506, 454),
    ("Ivyfold", 1080, 230),
    ("Kingridge", 1041, 216),
    ("Mossacre", 1046, 631),
    ("Mossby", 656, 368),
    ("Netherbrook", 1053, 589),
    ("Wrencombe", 1151, 266),
    ("Yewholt", 969, 238),
  ] {
    expect world.valley.field_at(under(world, vec2(F32(x), F32(y)))) == farm(name)
  }
}
