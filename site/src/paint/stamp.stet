// Puts the coal's pixels on a canvas, just as they are.
import browser
import ../rules/coal { Coal }
import ../rules/glow { Level }
import ./brush { Pen }

// The coal's size in the street's units.
pub const coal_width = 60.0
pub const coal_height = 86.0

// A Stamp keeps the coal's shape from one frame to the next, since that's slow to work out.
pub type Stamp { tall: F64, coal: Coal, sheet: OffscreenCanvas }

pub fn Stamp.new(tall: F64 = 1.0) -> Stamp {
  coal = Coal(tall)
  Stamp { tall, sheet: OffscreenCanvas(coal.width, coal.height), coal }
}

// `x` and `y` are the coal's center in the canvas's own pixels, and `scale` is how many of those
// there are to a unit of the street. The coal lands on whole pixels, at full opacity.
pub fn Stamp.press(edit self, pen: Pen, level: Level, x: F64, y: F64, scale: F64) {
  if @tall != coal_height * scale { self = Stamp(coal_height * scale) }
  sheet_pen = @sheet.get_context("2d") else panic("a new canvas has a 2D context")
  image = ImageData(Uint8ClampedArray(@coal.pixels(level)), @coal.width)
  sheet_pen.put_image_data(image, 0, 0)

  pen.reset_transform()
  pen.global_alpha = 1
  pen.draw_image(
    @sheet,
    (x - F64(@coal.width) / 2.0).round(),
    (y - F64(@coal.height) / 2.0).round(),
  )
}
