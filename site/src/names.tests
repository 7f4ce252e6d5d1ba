import ./liveries { Livery }

// A valley has about 175 farms.
test "no two farms share a name, however many there are, and none is named for a mill" {
  all = List.filled_by(2000, field => of_farm(field))
  expect Set.of(all).size == all.size
  expect all[..3] == ["Ashby", "Bramcroft", "Claydale"]
  for livery in Livery.all { expect not all.any(name => name.contains(livery.title)) }
}
