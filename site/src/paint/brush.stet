// Short ways to paint the shapes that the pictures are made of.
import browser
import math { tau }

pub type Pen = CanvasRenderingContext2D

pub fn gray(tone: Int) -> Text { "rgb({tone} {tone} {tone})" }

pub fn box(pen: Pen, color: Str, x: F64, y: F64, width: F64, height: F64) {
  pen.fill_style = color
  pen.fill_rect(x, y, width, height)
}

pub fn oval(pen: Pen, color: Str, x: F64, y: F64, across: F64, down: F64) {
  pen.fill_style = color
  pen.begin_path()
  pen.ellipse(x, y, across, down, 0, 0, tau)
  pen.fill()
}

// A box whose color changes from its top to its bottom.
pub fn fade(pen: Pen, top: Str, bottom: Str, x: F64, y: F64, width: F64, height: F64) {
  gradient = pen.create_linear_gradient(0, y, 0, y + height)
  gradient.add_color_stop(0, top)
  gradient.add_color_stop(1, bottom)
  pen.fill_style = gradient
  pen.fill_rect(x, y, width, height)
}

// Fits the canvas's own pixels to the screen's, so that the browser never has to blend them.
pub fn fit_to_screen(canvas: HTMLCanvasElement) {
  bounds = canvas.get_bounding_client_rect()
  width = (bounds.width * window.device_pixel_ratio).round().to_int_clamped(1, 8192)
  height = (bounds.height * window.device_pixel_ratio).round().to_int_clamped(1, 8192)
  if canvas.width != width { canvas.width = width }
  if canvas.height != height { canvas.height = height }
}
