// A button under the edge of the picture, for a lure whose handle is out of view beyond that edge.
import icons { Icon }
import page { Rect }
import ./lure_handle { LureIcon }
import ./rules/game { Lure }

type Edge = left | right

// A sliver of a handle is easy to miss, so it's out of view once its middle is.
fn edge_past(handle: Rect?, shown: Rect?) -> Edge? {
  (inner, outer) = (try handle, try shown)
  middle = inner.x + inner.width / 2.0
  if middle < outer.x { :left } else if middle > outer.x + outer.width { :right } else { none }
}

pub view LureMarker(lure: Lure) {
  var handle: Rect? = none
  var shown: Rect? = none

  task watch_handle {
    await page.watch_rect(page.id_selector(lure.name), box => @handle = box)
  }

  task watch_window { await page.watch_rect(".window", box => @shown = box) }

  // The marker is about to go, so the handle takes the focus.
  fn show_lure() {
    Window.scroll_into_view(lure.name)
    Window.focus(lure.name)
  }

  if edge_past(@handle, @shown) is some(edge) {
    <button
      class="marker marker-{edge.name} lure-{lure.name}"
      aria-label="Show the {lure.name}"
      on.click={show_lure()}
    >
      <LureIcon lure={lure}/>
      {lure.title}
      <Icon name={if edge == :left { icons.arrow_left } else { icons.arrow_right }}/>
    </button>
  }
}
