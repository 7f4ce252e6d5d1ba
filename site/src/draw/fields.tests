import ../trials { choose_crop, farm, settled_valley, story_of }

// Whether a walk along the rows, this far across them, is always in a furrow or always out of one.
fn is_even_along(grain: Grain, across: F32) -> Bool {
  in_furrow = List.filled_by(40, k => outside_furrows(grain, vec2(across, F32(k) / 10)) < 0)
  in_furrow.all(it => it == in_furrow[0])
}

test "wheat is in straight rows, maize in hills with paths between, and oats in waves" {
  expect is_even_along(:wheat, 0.4) and is_even_along(:wheat, 0.8)
  expect is_even_along(:maize, 1) and not is_even_along(:maize, 0.5)
  expect not is_even_along(:oats, 0.6) and not is_even_along(:oats, 1)
}

test "each field is drawn with this year's grain" {
  world = World.new(1, 1.8)
  expect List.filled_by(world.crops.size, id => plot_of(world, id).grain) == world.crops
}

test "a field is drawn with its chosen grain at once, and in the story with the one that it had" {
  var world = settled_valley()
  id = farm("Foxholt")
  choose_crop(edit world, id, :wheat)
  expect plot_of(world, id).grain == :wheat
  expect story_of(world).stills.map(it => past_plot_of(world, it, id).grain) == [:oats, :wheat]
}
