// What the page's canvases share: how many pixels each gets, and coming back from a graphics reset.
import browser

// A finer screen than this isn't worth the painting.
const highest_ratio = 2.0

// Some browsers draw nothing on a longer canvas.
const most_pixels = 4096

// However small a canvas is shown, it keeps enough pixels to lay a picture out in.
const least_width = 12
const least_height = 60

// A canvas's pixels to each of the page's.
pub fn pixel_ratio() -> F64 { min(window.device_pixel_ratio, highest_ratio) }

// The width and the height that give a canvas a pixel for each of the screen's.
pub fn sharp_width(canvas: HTMLCanvasElement) -> Int { pixels(canvas.client_width, least_width) }
pub fn sharp_height(canvas: HTMLCanvasElement) -> Int { pixels(canvas.client_height, least_height) }

fn pixels(length: Int, least: Int) -> Int {
  (F64(length) * pixel_ratio()).round().to_int_clamped(least, most_pixels)
}

// The browser empties a canvas each time that it resets its graphics. This calls `mend` after each
// reset, for as long as the caller's task or element lasts.
pub fn after_each_reset(canvas: HTMLCanvasElement, mend: later nonblocking fn()) {
  canvas.on_contextrestored(_ => mend())
}
