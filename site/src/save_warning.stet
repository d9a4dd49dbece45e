// Tells the player that a save has failed, until they dismiss that or a save works.
import widgets/toasts
import ./session

const warning = "Your changes couldn't be saved on this device."

pub view SaveWarning() {
  task warn {
    run while session.warns_of_failed_save

    _ = await toasts.show_with_button(warning, "OK", kind: :warning, duration: 0s)
    session.dismiss_warning()
  }
}
