// Photographs a canvas as the player sees it. `color_at` reads only the canvas's own pixels, so it
// misses a filter in a style sheet, anything that's laid over the canvas, and any blur from
// stretching it.
import test_tabs { BrowserTab, TestColor, css, wait }
import ../player { pixel_of }
import ../rules/coal { Coal }
import ../rules/glow { Level }

// read_screenshot.mjs answers this, with red, green and blue for each pixel, row by row.
pub port Screenshots {
  crop(name: Str, left: Int, top: Int, width: Int, height: Int) -> List<u8>
}

pub table Device | width: Int | height: Int | pixel_ratio: F64 {
  monitor        | 1280       | 800         | 1.0
  zoomed_out     | 1422       | 889         | 0.9
  laptop         | 1536       | 730         | 1.25
  sharp_laptop   | 1280       | 800         | 2.0
  phone          | 411        | 823         | 2.625
  sharp_phone    | 360        | 740         | 3.0
  sideways_phone | 844        | 390         | 3.0
}

pub const wall_gray = TestColor { r: 76, g: 76, b: 76, a: 255 }

// Its sizes are in the screen's own pixels. A canvas `is_stretched` if its height isn't a whole
// number of them. The browser may then repeat one row or leave one out, but it mustn't blend any.
pub data Photo { name: Text, width: Int, height: Int, is_stretched: Bool, pixels: List<u8> }

pub fn use_device(tab: BrowserTab, device: Device) {
  tab.resize(device.width, device.height, pixel_ratio: device.pixel_ratio)
}

// `canvas` is its class.
pub fn photograph(tab: BrowserTab, device: Device, canvas: Str) -> Photo {
  name = "{canvas}-{device.name}"
  wait(100ms)
  tab.screenshot(name)
  box = tab.bounding_box(css("canvas.{canvas}"))
  left = nearest(box.x.round() * device.pixel_ratio)
  top = nearest(box.y.round() * device.pixel_ratio)
  width = nearest(box.width * device.pixel_ratio)
  height = nearest(box.height * device.pixel_ratio)
  is_stretched = F64(height) != box.height * device.pixel_ratio
  Photo {
    name,
    width,
    height,
    is_stretched,
    pixels: Screenshots.crop(name, left, top, width, height),
  }
}

fn nearest(length: F64) -> Int { length.round().to_int() else panic("a length is finite") }

pub fn Photo.color(self, x: Int, y: Int) -> TestColor {
  at = 3 * (y * @width + x)
  TestColor { r: @pixels[at], g: @pixels[at + 1], b: @pixels[at + 2], a: 255 }
}

// The level of the ember that's centered on `x`, and on `y` or else halfway down. It fails the test
// unless every one of that ember's pixels has just the color for that level. The browser moves a
// canvas to whole pixels, so the ember may be one away from where the layout puts it.
pub fn Photo.ember_level(self, coal: Coal, x: F64, y: F64? = none) -> Level {
  left = nearest(x - F64(coal.width) / 2.0)
  top = nearest((y else F64(@height) / 2.0) - F64(coal.height) / 2.0)
  for level in 0..=100 {
    for nudge in 0..9 {
      if @shows(coal, level, left + nudge % 3 - 1, top + nudge / 3 - 1) { return level }
    }
  }

  panic("the ember at {x} is tinted, blurred or covered. See tmp/screenshots/{@name}.png")
}

fn Photo.shows(self, coal: Coal, level: Level, left: Int, top: Int) -> Bool {
  var slip = 0
  for row in 0..coal.height {
    y = top + row + slip
    if @shows_row(coal, level, row, left, y) { continue }
    if slip != 0 or row == 0 or not @is_stretched { return false }
    is_repeat =
      @shows_row(coal, level, row - 1, left, y) and @shows_row(coal, level, row, left, y + 1)
    slip = if is_repeat { 1 } else { -1 }
  }

  true
}

fn Photo.shows_row(self, coal: Coal, level: Level, row: Int, left: Int, y: Int) -> Bool {
  for column in 0..coal.width {
    grain = coal.grains[row * coal.width + column] else continue
    if @color(left + column, y) != pixel_of(level, grain) { return false }
  }

  true
}
