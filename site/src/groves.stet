// Choosing a grove, and the banner for one that has just been won.
import icons { Icon }
import ./postcard
import ./rules/sites { Slot }
import ./session

pub view GrovePicker() {
  journal = session.saved.journal

  <nav class="groves" aria-label="Groves">
    for slot in Slot.all {
      <button
        class="ghost"
        aria-label={slot.title}
        aria-current={slot == session.play.site.slot()}
        on.click={session.visit(slot)}
      >
        {slot.title}
        if journal.records.get(journal.site_in(slot)) is some(days) {
          <small class="record"><Icon name={icons.award}/>{days.with_noun("day", "days")}</small>
        }
      </button>
    }
  </nav>
}

pub view Triumph() {
  site = session.play.site

  <section class="triumph" aria-label="Finished">
    <h2>"{site.title()}, sculpted in {session.play.day.with_noun("day", "days")}"</h2>
    <button on.click={postcard.download()}><Icon name={icons.camera}/>"Save a postcard"</button>
    if site.slot().next() is some(next) {
      <button class="primary" on.click={session.visit(next)}>"On to {next.title}"</button>
    }
  </section>
}
