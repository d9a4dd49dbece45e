// Tells the player what a damaged save has cost, until they dismiss that in any tab.
import widgets/toasts
import ./session
import ./words

pub view DamageNotice() {
  live notice = words.damage(session.saved.journal.losses)

  task tell {
    restart on @notice

    text = @notice else return
    _ = await toasts.show_with_button(text, "OK", kind: :warning, duration: 0s)
    session.dismiss_losses()
  }

  <toasts.ToastList/>
}
