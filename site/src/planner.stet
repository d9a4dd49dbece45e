// The dialog in which the player designs My Skyline.
import browser
import icons { Icon }
import page
import extra/sortable { Sortable }
import widgets/dialog
import ./paint/canvases
import ./paint/sketch
import ./piece_row { PieceRow }
import ./planning { Kind }
import ./rules/plans { Plan, highest_mark, lowest_mark, mark_step }
import ./session
import ./sharing
import ./slider { Slider }
import ./words

// A link that has been made. It's shown only until the plan is edited.
data Shared { plan: Plan, link: Text, is_copied: Bool }

// A stray click outside mustn't throw a design away, so only Cancel and Escape do.
pub view Planner() {
  var shared: Shared? = none

  <dialog.AlertDialog
    class="planner"
    role="dialog"
    aria-label="Plan My Skyline"
    on.close={planning.close()}
  >
    <Heading/>
    <Sketch/>
    <div class="editor" id="editor" tabindex="-1">
      <Pieces/>
      <AddButtons/>
    </div>
    if @shared is some(made) and made.plan == planning.plan { <SharedLink made={made}/> }
    <footer>
      <Caution/>
      <Mark/>
      <Choices on.share={@shared = value}/>
    </footer>
  </dialog.AlertDialog>
}

view Heading() {
  record = session.saved.journal.records.get(:planned(planning.plan))

  <header>
    <h2>"Plan My Skyline"</h2>
    <p class="plan-record">{words.plan_record(record)}</p>
  </header>
}

view Sketch() {
  var size = (0.0, 0.0)

  task measure {
    await page.watch_rect("#sketch", box => if box is some(shown) {
      @size = (shown.width, shown.height)
    })
  }

  task paint {
    restart on planning.plan, @size

    await next_draw()
    canvas = document.element("canvas#sketch")
    canvas.width = canvases.sharp_width(canvas)
    canvas.height = canvases.sharp_height(canvas)
    sketch.draw(canvas.get_context("2d") else return, planning.plan, canvases.pixel_ratio())
  }

  <canvas
    id="sketch"
    role="img"
    aria-label="The plan's trees and outlines"
    on.mount={canvases.after_each_reset(element, () => paint.restart())}
  ></canvas>
}

view Pieces() {
  <Sortable
    items={planning.entries}
    id={entry => entry.id}
    name={entry => entry.kind.title()}
    label="The pieces, from left to right"
    by_handle_only
    on.move={planning.reorder(value)}
  >
    view row(entry) { <PieceRow entry={entry}/> }
  </Sortable>
}

view AddButtons() {
  <div class="additions">
    for kind in Kind.all {
      <button
        class="small"
        aria-label="Add {kind.title().lower_ascii()}"
        disabled={not planning.can_add}
        on.click={Window.focus("piece-{planning.add(kind)}")}
      >
        <Icon name={icons.plus}/>{kind.title()}
      </button>
    }
  </div>
}

view SharedLink(made: Shared) {
  <label class="shared">
    <span role="status">
      if made.is_copied {
        "This link is copied."
      } else {
        "This browser wouldn't copy the link, so copy it from here."
      }
    </span>
    <input readonly aria-label="Link to this plan" value={made.link}/>
  </label>
}

// Why the plan can't be planted, or else what planting it would cost.
view Caution() {
  <p class="caution" role="status">
    if planning.refusal is some(refusal) {
      <span class="refusal">{words.refusal(refusal)}</span>
    } else if session.day_at_stake(planning.plan) is some(day) {
      <span class="replacing">{words.replacing(day)}</span>
    }
  </p>
}

view Mark() {
  <div class="mark">
    <Slider
      aria-label="Mark"
      min={lowest_mark}
      max={highest_mark}
      step={mark_step}
      number={planning.mark}
      on.set={planning.set_mark(value)}
    >
      "Mark to reach: " <b>"{planning.mark}%"</b>
    </Slider>
    if session.can_keep_trees(planning.plan) {
      <button on.click={planning.keep_trees()}>"Keep my trees"</button>
    }
  </div>
}

view Choices(on.share: Shared) {
  fn share() {
    plan = copy planning.plan
    link = sharing.link_to(plan)
    is_copied = await Clipboard.write(link)
    on.share(Shared { plan, link, is_copied })
  }

  is_refused = planning.refusal is not none

  <div class="choices">
    <button on.click={planning.close()}>"Cancel"</button>
    <button disabled={is_refused} on.click={await share()}>
      <Icon name={icons.link}/>"Share"
    </button>
    <button class="primary" disabled={is_refused} on.click={planning.plant()}>
      <Icon name={icons.sprout}/>"Plant"
    </button>
  </div>
}
