// How to play, with a key to what's on the trees.
import browser
import widgets/dialog
import widgets/shortcuts
import ./keys
import ./paint/canvases
import ./paint/trees
import ./rules/twig { Twig }

data Specimen { key name: Text, twig: Twig, note: Text }

const leafy = Twig { x: 0, y: 0 }

const specimens = [
  Specimen {
    name: "Leaf cluster",
    twig: leafy,
    note: "One mouthful. A giraffe always takes the tastiest one in reach.",
  },
  Specimen {
    name: "Bitter",
    twig: Twig { ..leafy, bitterness: 5 },
    note: "Each bite turns its whole branch redder and less tasty. That fades in a few nights.",
  },
  Specimen {
    name: "Thorny and dense",
    twig: Twig { ..leafy, clusters: 3, thorns: 3 },
    note: "A browsed branch grows thorns and thickens. Thorns slow everyone, and put Toto off most.",
  },
  Specimen {
    name: "Surviving bud",
    twig: Twig { ..leafy, clusters: 0 },
    note: "It sprouts on the third night. Stripping a bitter or thorny twig takes its bud too.",
  },
  Specimen {
    name: "No bud",
    twig: Twig { ..leafy, clusters: 0, has_bud: false },
    note: "It stays bare until a shoot creeps in from a neighbor's bud, which takes days.",
  },
  Specimen {
    name: "Wild tree",
    twig: Twig { ..leafy, is_wild: true },
    note: "It's paler and sweeter, and never loses a bud. Use it to feed whoever you don't need.",
  },
]

pub view FieldGuide(on.close) {
  <dialog.Dialog class="field-guide" aria-label="How to play" on.close={on.close()}>
    <header>
      <h2>"You have no shears, only giraffes"</h2>
      <button class="primary" on.click={on.close()}>"Back to the grove"</button>
    </header>
    <ol>
      <li>
        <b>"Drag the water and the salt. "</b>
        "Each day one giraffe wants salt and two want water. They browse beside it, facing the nearest tree, within the colored fans."
      </li>
      <li>
        <b>"Have them eat what's outside the dotted line. "</b>
        "Crosses mark the last twigs to clear, and rings mark gaps that have to grow back. A gray square marks an outgrown twig: Toto is too tall for it, so nobody can eat it, and it still counts against the likeness."
      </li>
      <li>
        <b>"Keep everyone fed. "</b>
        "A giraffe with nothing tasty by its lure wanders off, and may eat your work. Each full meal makes Toto taller, until he's grown. You win at a dusk when every shape is at its mark and all three are full."
      </li>
      <li>
        <b>"Design your own. "</b>
        "In My Skyline, press Plan to choose the trees, the shapes and the mark, and to share them as a link. To change just the mark and carry on with your game, set it there and press Keep my trees. Each plan has its own record, and another mark makes another plan. Nothing promises that a plan can be won."
      </li>
    </ol>
    <ul class="specimens">
      for specimen in specimens {
        <li>
          <canvas
            width="128"
            height="112"
            aria-hidden="true"
            on.mount={
              paint(element, specimen.twig)
              canvases.after_each_reset(element, () => paint(element, specimen.twig))
            }
          ></canvas>
          <p><b>"{specimen.name}. "</b>{specimen.note}</p>
        </li>
      }
    </ul>
    <shortcuts.Sheet commands={keys.commands}/>
  </dialog.Dialog>
}

fn paint(canvas: HTMLCanvasElement, sample: Twig) {
  pen = canvas.get_context("2d") else return
  pen.set_transform(1, 0, 0, -1, 64, 56)
  trees.draw_sample(pen, sample)
}
