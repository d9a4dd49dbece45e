// Choosing a grove, and the banner for one that has just been won.
import icons { Icon }
import ./postcard
import ./rules/sites { Site }
import ./session

pub view GrovePicker() {
  <nav class="groves" aria-label="Groves">
    for site in Site.all {
      <button
        class="ghost"
        aria-label={site.title}
        aria-current={site == session.play.site}
        on.click={session.visit(site)}
      >
        {site.title}
        if session.records.get(site) is some(days) {
          <small class="record"><Icon name={icons.award}/>{days.with_noun("day", "days")}</small>
        }
      </button>
    }
  </nav>
}

pub view Triumph() {
  site = session.play.site

  <section class="triumph" aria-label="Finished">
    <h2>"{site.title}, sculpted in {session.play.day.with_noun("day", "days")}"</h2>
    <button on.click={postcard.download()}><Icon name={icons.camera}/>"Save a postcard"</button>
    if site.next() is some(next) {
      <button class="primary" on.click={session.visit(next)}>"On to {next.title}"</button>
    }
  </section>
}
