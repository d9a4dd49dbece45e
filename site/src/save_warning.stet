// Tells the player that a save has failed, until they dismiss that or a save works.
import widgets/toasts
import ./session

const warning = "Your changes couldn't be saved on this device."

pub view SaveWarning() {
  task warn {
    run while session.saved.warns_of_failure

    _ = await toasts.show_with_button(warning, "OK", kind: :warning, duration: 0s)
    session.saved.dismiss_warning()
  }
}
