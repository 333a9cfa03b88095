// Short ways to paint the shapes that the pictures are made of.
import browser
import math { tau }

pub type Pen = CanvasRenderingContext2D

pub fn gray(tone: Int) -> Text { "rgb({tone} {tone} {tone})" }

// The same lightness, leaning toward lamplight or toward the night.
pub fn warm(tone: Int) -> Text { "rgb({tone + 8} {tone} {tone - 26})" }
pub fn cool(tone: Int) -> Text { "rgb({tone - 3} {tone} {tone + 9})" }

pub fn box(pen: Pen, color: Str, x: F64, y: F64, width: F64, height: F64) {
  pen.fill_style = color
  pen.fill_rect(x, y, width, height)
}

pub fn oval(pen: Pen, color: Str, x: F64, y: F64, across: F64, down: F64) {
  pen.fill_style = color
  pen.begin_path()
  pen.ellipse(x, y, across, down, 0, 0, tau)
  pen.fill()
}

// `outline` is written as an SVG path is.
pub fn shape(pen: Pen, color: Str, outline: Str) {
  pen.fill_style = color
  pen.fill(Path2D(outline))
}

pub fn line(pen: Pen, color: Str, width: F64, course: Str) {
  pen.stroke_style = color
  pen.line_width = width
  pen.line_cap = :round
  pen.line_join = :round
  pen.stroke(Path2D(course))
}

// A pool of light. `channels` is its red, green and blue, as in "255 230 180".
pub fn glow(pen: Pen, channels: Str, strength: F64, x: F64, y: F64, radius: F64) {
  gradient = pen.create_radial_gradient(x, y, 0, x, y, radius)
  gradient.add_color_stop(0, "rgb({channels} / {strength})")
  gradient.add_color_stop(0.5, "rgb({channels} / {strength * 0.35})")
  gradient.add_color_stop(1, "rgb({channels} / 0)")
  pen.fill_style = gradient
  pen.fill_rect(x - radius, y - radius, 2.0 * radius, 2.0 * radius)
}

// A box whose color changes from its top to its bottom.
pub fn fade(pen: Pen, top: Str, bottom: Str, x: F64, y: F64, width: F64, height: F64) {
  gradient = pen.create_linear_gradient(0, y, 0, y + height)
  gradient.add_color_stop(0, top)
  gradient.add_color_stop(1, bottom)
  pen.fill_style = gradient
  pen.fill_rect(x, y, width, height)
}

// Fits the canvas's own pixels to the screen's, so that the browser never has to blend them.
pub fn fit_to_screen(canvas: HTMLCanvasElement) {
  bounds = canvas.get_bounding_client_rect()
  width = (bounds.width * window.device_pixel_ratio).round().to_int_clamped(1, 8192)
  height = (bounds.height * window.device_pixel_ratio).round().to_int_clamped(1, 8192)
  if canvas.width != width { canvas.width = width }
  if canvas.height != height { canvas.height = height }
}

pub fn prefers_stillness() -> Bool { Window.matches_media("(prefers-reduced-motion: reduce)") }
