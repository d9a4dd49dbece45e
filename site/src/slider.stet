// A slider that a swipe up or down leaves alone. The browser's own moves to a finger as soon as it
// lands, before anyone can tell whether that's to scroll.

// How many pixels a finger may stray, and still be tapping.
const tap_slop = 10.0

type Gesture = tap | drag | swipe

// `aim` is where the browser would have the slider, and `before` is where the finger found it.
data Touch { x: F64, y: F64, before: Int, aim: Int, gesture: Gesture = :tap }

pub view Slider(number: Int, on.set: Int, children: view(), ...input) {
  var touch: Touch? = none

  fn land(event: PointerEvent) {
    @touch = if event.touch or event.pen {
      Touch { x: event.client_x, y: event.client_y, before: number, aim: number }
    } else {
      none
    }
  }

  fn aim_at(aim: Int) {
    if edit @touch is some(finger) { finger.aim = aim }
    if @touch?.gesture is none | some(:drag) { on.set(aim) }
  }

  fn follow(event: PointerEvent) {
    finger = @touch else return
    (across, down) = ((event.client_x - finger.x).abs(), (event.client_y - finger.y).abs())
    if finger.gesture != :tap or max(across, down) <= tap_slop { return }
    @touch = Touch { ..finger, gesture: if across > down { :drag } else { :swipe } }
    if across > down { on.set(finger.aim) }
  }

  fn lift() {
    if @touch.take() is some(finger) and finger.gesture == :tap { on.set(finger.aim) }
  }

  // The browser has taken the finger to scroll with, and may still move the slider until it lifts.
  fn give_way() {
    finger = @touch else return
    if finger.gesture == :drag { on.set(finger.before) }
    @touch = Touch { ..finger, gesture: :swipe }
  }

  // The moves are heard by the label, since a field that heard them would capture the mouse.
  <label on.pointermove={follow(event)}>
    <span>children()</span>
    <input
      type="range"
      value={number}
      on.input={aim_at(value)}
      on.pointerdown={land(event)}
      on.pointerup={lift()}
      on.pointercancel={give_way()}
      on.touchend={lift()}
      on.keydown={@touch = none}
      ...
    />
  </label>
}
