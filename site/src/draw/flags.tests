import test_tabs { TestColor, css }
import ../stage { Stage }
import ../trials { farm }

with test_tabs

fn Stage.flag_spot(self, id: Size) -> Vec2 {
  spot_in(@world.valley, @world.layout, @world.valley.fields[id])
}

// Whether each of these farms has a flag in the picture. One is drawn over the clouds' shadows and
// the night, so it's pure white.
fn Stage.flagged(self, names: [Str]) -> List<Bool> {
  names.map(
    name => @color_at(@flag_spot(farm(name)) - vec2(0.1, 0.35))
      == TestColor { r: 255, g: 255, b: 255, a: 255 }
  )
}

test "a field has a flag for as long as it's off Rotate, by day and by night" {
  set_time_limit(8m)
  var stage = Stage.settled()
  names = ["Foxholt", "Ivyfold", "Yewholt"]
  stage.choose_crop("Ivyfold", :maize)
  stage.choose_crop("Foxholt", :wheat)
  stage.look()
  expect stage.flagged(names) == [true, true, false]
  stage.tab.click("Undo")
  trials.choose_crop(edit stage.world, farm("Foxholt"), none)
  stage.look_when(world => world.darkness == 1)
  expect stage.flagged(names) == [false, true, false]
}

test "the story has a flag from the step that chose its crop, and a click there finds that step" {
  set_time_limit(8m)
  var stage = Stage.settled()
  stage.choose_crop("Ivyfold", :maize)
  stage.choose_crop("Elmstead", :oats)
  stage.settle()
  stage.open_story()
  stage.turn_to(0)
  stage.look_back()
  expect stage.flagged(["Ivyfold", "Elmstead"]) == [true, false]
  stage.drag([stage.flag_spot(farm("Elmstead"))])
  stage.look_back()
  expect stage.step_number() == 1 and stage.flagged(["Ivyfold", "Elmstead"]) == [true, true]
}

test "each flag stands in its own field, and no label hides it" {
  set_time_limit(8m)
  (width, height) = each((1280, 800), (960, 640), (390, 800))
  stage = Stage.open(width: width, height: height)
  stage.tab.click("Settle at once")
  labels = stage.tab.bounding_boxes(css(".label"))
  var hidden = List<Size>()
  for id in 0..stage.world.crops.size {
    expect stage.world.valley.field_at(stage.flag_spot(id)) == id
    pixel = stage.pixel_of(stage.flag_spot(id))
    (x, y) = (F64(pixel.x), F64(pixel.y))
    if labels.any(it => it.x < x < it.x + it.width and it.y < y < it.y + it.height) {
      hidden.push(id)
    }
  }

  expect hidden == []
}
