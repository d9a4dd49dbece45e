// The canvas, and the loop that keeps it moving.
import browser
import ./lure_handle { LureHandle }
import ./lure_marker { LureMarker }
import ./paint/canvases
import ./paint/scene { Scene, Viewing }
import ./paint/scenery
import ./rules/game { Lure }
import ./session
import ./sound

// A hidden tab gets no frames, so a long gap counts as a short one.
const longest_frame_ms = 250.0

// On a narrow screen the picture scrolls sideways, and starts in the middle.
pub view Stage() {
  <div
    class="window"
    on.mount={element.scroll_left = F64(element.scroll_width - element.client_width) / 2.0}
  >
    <div class="stage" id="stage">
      <canvas
        role="img"
        aria-label="{session.play.site.title()}: three giraffes in an acacia grove"
        on.mount={await animate(element)}
      ></canvas>
      if session.play.phase != :triumph {
        for lure in Lure.all { <LureHandle lure={lure}/> }
      }
    </div>
  </div>
  if session.play.phase != :triumph {
    <div class="markers">
      for lure in Lure.all { <LureMarker lure={lure}/> }
    </div>
  }
}

fn animate(canvas: HTMLCanvasElement) {
  pen = canvas.get_context("2d") else return
  var picture = Scene()
  picture.outlast_resets()
  var last_frame = await Window.next_frame()
  loop {
    now = await Window.next_frame()
    seconds = min(now - last_frame, longest_frame_ms) / 1000.0
    last_frame = now
    for bite in session.pass_time(seconds) {
      picture.show_bite(session.play, bite)
      sound.pluck(session.play.grove.twigs[bite.twig].y)
    }

    picture.advance(session.play, seconds, viewing())
    fit_to_screen(canvas)
    picture.draw(pen, session.play)
  }
}

fn viewing() -> Viewing {
  Viewing {
    pace: session.pace,
    shows_guides: session.shows_guides,
    prefers_stillness: Window.matches_media("(prefers-reduced-motion: reduce)"),
  }
}

// Setting a canvas's size is slow, so that's done only when it changes.
fn fit_to_screen(canvas: HTMLCanvasElement) {
  width = canvases.sharp_width(canvas)
  if canvas.width == width { return }
  canvas.width = width
  canvas.height = (F64(width) * scenery.height / scenery.width).floor()
}
