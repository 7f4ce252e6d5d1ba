// Opens the page for a test, and says where the things of its valley should be in the picture.
import shading { Vec2, vec2 }
import test_tabs { BrowserTab, TestColor, css, open_blank_tab, wait }
import ./camera { Camera, best_aspect }
import ./world { World }

const window = vec2(960, 640)

// `world` is made from the same seed as the page's.
pub data Stage { tab: BrowserTab, world: World }

// The software GPU is slow, so it draws only when a test looks.
pub fn Stage.open() -> Stage {
  tab = open_blank_tab()
  tab.add_gpu()
  tab.resize(960, 640)
  tab.set_frame_rate(5)
  tab.set_gpu_drawing(false)
  tab.visit("/")
  Stage { tab, world: World.new(1, best_aspect(window)) }
}

pub fn Stage.look(self) {
  @tab.set_gpu_drawing(true)
  wait(400ms)
  @tab.set_gpu_drawing(false)
}

fn Stage.pixel_of(self, at: Vec2) -> Vec2 {
  Camera { window, subject: @world.valley.size }.to_window(at)
}

pub fn Stage.color_at(self, at: Vec2) -> TestColor {
  pixel = @pixel_of(at)
  @tab.color_at(css("canvas"), F64(pixel.x), F64(pixel.y))
}
