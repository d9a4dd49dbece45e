// The buttons that run the day.
import icons { Icon }
import ./planning
import ./session

pub view Controls() {
  <div class="controls">
    <button id="go" class="primary" on.click={session.start_or_pause()}>
      if session.play.phase == :triumph {
        <Icon name={icons.moon}/>"Keep tending"
      } else if session.play.phase == :dusk {
        <Icon name={icons.sunset}/>"End day {session.play.day}"
      } else if session.play.phase == :dawn {
        <Icon name={icons.sunrise}/>"Start day {session.play.day}"
      } else if session.is_paused {
        <Icon name={icons.play}/>"Resume"
      } else {
        <Icon name={icons.pause}/>"Pause"
      }
    </button>
    <button aria-pressed={session.is_hurried} on.click={session.toggle_hurry()}>
      <Icon name={icons.fast_forward}/>"Fast"
    </button>
    <button aria-pressed={session.shows_guides} on.click={session.toggle_guides()}>
      <Icon name={icons.scan_eye}/>"Guides"
    </button>
    <button disabled={not session.can_undo} on.click={session.undo_day()}>
      <Icon name={icons.undo_2}/>"Undo"
    </button>
    <button on.click={session.start_over()}><Icon name={icons.sprout}/>"Replant"</button>
    if session.play.site is :planned(plan) {
      <button on.click={planning.open(plan)}><Icon name={icons.pencil_ruler}/>"Plan"</button>
    }
  </div>
}
