// The page's notices. Each stays until it's dismissed, or until its reason has gone.
import widgets/toasts
import ./session
import ./sharing
import ./words

pub view Notices() {
  live damage = words.damage(session.saved.journal.losses)

  task tell_of_bad_link {
    run while sharing.bad_link is not none
    restart on sharing.bad_link

    await show_until_dismissed(words.bad_link)
    sharing.forget_link()
  }

  task tell_of_damage {
    restart on @damage

    await show_until_dismissed(@damage else return)
    session.dismiss_losses()
  }

  task tell_of_failed_save {
    run while session.saved.warns_of_failure

    await show_until_dismissed(words.failed_save)
    session.saved.dismiss_warning()
  }

  <toasts.ToastList/>
}

// The notice also goes if the task that's waiting here is stopped.
fn show_until_dismissed(text: Str) {
  _ = await toasts.show_with_button(text, "OK", kind: :warning, duration: 0s)
}
