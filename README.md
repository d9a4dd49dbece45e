# Topiary by Giraffe

A game in a web page. You shape an acacia grove with nothing but the appetites of three giraffes:
Juma is tall, Amara is middling and Toto is a calf. The trees fight back with thorns and bitter
leaves. There are four groves: an umbrella, an arch, an hourglass, and a skyline of all three.

It's written in Stet, whose pages are experimental. It has only been tried in Chromium.

    stet run --watch    # serves it at http://127.0.0.1:8080
    stet prove          # proves the claims
    stet test           # runs the tests, which need Node 22.15 or later, and Chromium
    stet release        # writes the site to site/dist

## How to play

At dawn, drag the **water** and the **salt** along the ground, or move them with the arrow keys.
Each day one giraffe wants salt and two want water, and a colored fan shows what each will be able
to reach. Start the day, and have them eat what's outside the dotted line. You can pause, and move a
lure at any time. You win at a dusk when every shape is at its mark and all three giraffes are full.

**How to play** on the page has a key to the leaves, and the keyboard's shortcuts. **Undo** takes
back a day or a replanting, until you reload or go to another grove. The camera saves a postcard.
Each grove is saved in the browser at dawn, so a day that you leave half played begins again. If two
tabs play the same grove, the later save wins.

## The rules

These are **proved**, in site/src/rules/, for every call that returns:

- **A giraffe takes the tastiest leaves that its neck can reach** from where it stands. It refuses
  them all only if none tastes good, and more thorns or more bitterness always tastes worse. A neck
  never stretches or bends back over the body, and nothing out of reach loses a leaf or a bud.
- **Each cluster that's eaten leaves its twig and counts toward one meal,** which is the eater's.
  Every cluster that ever grew is on a twig, in one of today's meals or in an earlier one. A full
  giraffe takes no more.
- **New shoots come only from surviving buds,** on the same twig or on a twig beside it on the same
  tree. No leaf grows by day, or is lost in the night's growing.
- **A browsed branch fights back.** Each bite makes the whole branch more bitter, and it gains a
  thorn that night, each up to a limit. Bitterness fades every night. A thorny twig's bud that has
  rested for three nights carries at least two clusters.
- **There are no shears.** Moving a lure changes no tree.
- **The calf grows** on each night after a full meal, for twelve such nights. Its reach rises each
  time, and stays below Amara's.
- **Nobody wins while a giraffe is short of its meal,** and a grove's record is never made worse.

These are **only tested**:

- Where a giraffe chooses to stand. It sips at its lure, faces the middle of the nearest crown and
  shuffles up to 80 cm each way. With nothing tasty there, it waits a few seconds and wanders off.
  If it missed yesterday's meal, it eats half of today's before it comes to a lure.
- Which buds survive. Stripping a bitter or thorny twig takes its bud, except on the pale wild trees.
  A neighbor's shoot fills a hole after 4 nights, and creeps over an edge after 12. Thorns wear off,
  and a twig that's never browsed keeps its one cluster.
- Judging a shape. Likeness is the share of twigs cleared outside the outline times the share kept
  inside it, and twigs within 28 cm of the line don't count. That a win needs the judge's word is
  proved, but not that the judge is right.
- That every grove can be won, which a simple test player does by moving the lures only at dawn.
- The page: dragging, keys, undo, saving, the cards' figures, sampled pixels of the picture, and
  that a giraffe's mouth is at the leaves that it bites.

Nothing tests how the sound sounds, the thought bubbles, the falling leaflets, or a drag that the
browser cancels.

## The code

- site/src/rules/ has the game, in whole centimeters and ticks, with no vars or views. Start with
  grove.stet. keeper.tests is the test player.
- site/src/paint/ draws a game on a canvas, and can't change it.
- site/src/session.stet has the page's state, and the files beside it have the views.

The page uses Stet's look, icons, dialog, tooltips, shortcuts, storage and extra/undo. It leaves
widgets/tabs, since going to another grove ends a half-played day and is more than a change of
panel. It leaves extra/zoomable, whose drags and arrow keys are the ones that move the lures, so on
a phone the picture just scrolls sideways.
