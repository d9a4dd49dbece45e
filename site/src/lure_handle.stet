// The handle under each lure, which is dragged along the ground or moved by the arrow keys.
import icons { Icon }
import page
import ./rules/game { Lure, craving, margin }
import ./rules/herd { Member }
import ./session

const key_step = 20
const long_key_step = 200

pub view LureIcon(lure: Lure) {
  <Icon name={if lure == :water { icons.droplet } else { icons.gem }}/>
}

pub view LureHandle(lure: Lure) {
  // The pointer that's holding it, and how far from the middle that took hold, in centimeters.
  var grip: (Int, Int)? = none

  live place = session.play.place_of(lure)
  live width = session.play.site.width()
  live percent = 100.0 * F64(@place) / F64(@width)
  live is_crowded = 7 * (session.play.water - session.play.salt).abs() < @width

  // Near an edge of the picture, the tag slides inward so that it isn't cut off.
  live tag_shift = 5.5 * (@percent.clamp(9.0, 91.0) - @percent)
  live followers = Member.all.filter(member => craving(member, session.play.day) == lure)

  fn under_pointer(event: PointerEvent) -> Int {
    stage = page.rect("#stage") else return @place
    ((event.client_x - stage.x) / stage.width * F64(@width)).round()
      .to_int_clamped(-@width, 2 * @width)
  }

  fn let_go(event: PointerEvent) {
    if @grip is some((pointer, _)) and pointer == event.id {
      @grip = none
      session.put_lure_down()
    }
  }

  fn press_key(event: KeyEvent) {
    step = if event.shift { long_key_step } else { key_step }
    match event.key {
      "ArrowLeft" | "ArrowDown" => session.move_lure(lure, @place - step)
      "ArrowRight" | "ArrowUp" => session.move_lure(lure, @place + step)
      "Home" => session.move_lure(lure, 0)
      "End" => session.move_lure(lure, @width)
      else => return
    }

    event.prevent_default()
    Window.scroll_into_view(lure.name)
  }

  <div
    id={lure.name}
    class="lure lure-{lure.name}"
    class.held={@grip is not none}
    class.crowded={@is_crowded}
    style.left="{@percent}%"
    role="slider"
    tabindex="0"
    aria-label={lure.title}
    aria-valuemin={margin}
    aria-valuemax={@width - margin}
    aria-valuenow={@place}
    aria-valuetext="{(F64(@place) / 100.0).to_fixed(1)} meters from the left"
    on.pointerdown={if event.button == 0 { @grip = (event.id, under_pointer(event) - @place) }}
    on.pointermove={
      if @grip is some((pointer, offset)) and pointer == event.id {
        session.move_lure(lure, under_pointer(event) - offset)
      }
    }
    on.pointerup={let_go(event)}
    on.pointercancel={let_go(event)}
    on.keydown={press_key(event)}
    on.keyup={session.put_lure_down()}
    on.blur={session.put_lure_down()}
  >
    <span class="tag" style.translate="{@tag_shift}%">
      <LureIcon lure={lure}/>
      {@followers.map(member => member.title).join(" & ")}
    </span>
  </div>
}
