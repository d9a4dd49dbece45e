# Topiary by Giraffe

This is a game in a web page. You shape an acacia grove with nothing but the appetites of three
giraffes: Juma is tall, Amara is middling and Toto is a calf. You choose where they feed, and the
trees fight back with thorns and bitter leaves. There are five groves: an umbrella, an arch, an
hourglass, a skyline of all three, and My Skyline, which you design.

The game is written in Stet, whose pages are experimental. It has only been tried in Chromium.

## Starting it

You need Stet, and Node 22.15 or later. Run the first command, and open http://127.0.0.1:8080.

    stet run --watch    # serves the page
    stet prove          # proves the claims
    stet test           # runs the tests, which need Chromium
    stet test --scripts # also restarts Chromium's graphics under the built page, by Python 3
    stet release        # writes the site to site/dist

## How to play

A dotted line on a tree shows the shape to make. You steer the giraffes with two *lures*, the water
and the salt. Each day one giraffe wants salt and two want water, and a colored fan shows what each
will be able to reach from its lure.

At dawn, drag the lures along the ground until the fans cover leaves outside the line, and start the
day. You can pause, and move a lure at any time. The pale trees are wild, and are only there to be
eaten. Each shape's card shows its *likeness*, which is its score, and the *mark* that it has to
reach. To win, bring every shape to its mark and keep all three giraffes fed.

| Key | What it does |
|-|-|
| W or S | It picks the water or the salt. |
| ← or → | It moves that lure by 20 cm, or by 2 m with Shift. There's no finer step. |
| P | It starts the day, or pauses it. |
| F | It turns Fast on or off. |
| G | It hides or shows the guides, such as the dotted line and the fans. |
| U | It undoes the last day. |

The button How to play has these shortcuts and a key to the leaves. The camera saves a postcard.

### Your first win

On a first visit, the page opens at First Shade. Its main button says "Start day 1", and the
umbrella's card says "0/90%" and "82 twigs to clear, 0 gaps". If you've played before, press First
Shade and then Replant.

1. Press F, so that a day takes about ten seconds at most.
2. Press W, and then Shift+→ twice. Press S, and then Shift+← twice. The lures are now on either
   side of the middle tree.
3. Press P, and wait until the button says "Start day 2". The card says "36/90%".
4. Press W, Shift+→ and P, and wait until the button says "Start day 3". The card says "71/90%".
5. Press P. At dusk the card says "90/90%", and a banner says "First Shade, sculpted in 3 days".

## What is proved, and what is only tested

The sections after this one give the rules by subject. A rule that begins in bold is proved, apart
from anything that it says is only tested. Those rules cover what the giraffes eat, how the trees and
the calf grow, winning and records, which plans are allowed, and what a save may replace. Every other
rule is only tested, except for the few at the end of this section that nothing tests.

The proofs are in site/src/rules/. Those about a game hold in the first four groves and in every
allowed plan, whichever of the game's methods is called, even one that's added later.

### Where the proofs stop

- They're about calls that return, and assume that the code which a claim calls returns too. They
  don't rule out a panic, and indexes and ranges that aren't proved are checked at run time.
- They take a grove's layout as given. Which twigs are wild or share a branch, which shapes and mark
  a grove is judged by, and which twigs are inside an outline are only tested.
- They're about one game or one save, and say nothing of the page's buttons or of what's drawn.
  Undo, Replant, Plant and going to another grove swap the whole game for another.
- The rules about records and saved games are proved of `Journal.note` and `Backlog.on_top_of`, which
  are all that change them today. Of a new method of the journal, only "no record is lost" would be
  proved.
- Reading a save's text, telling what's damaged, splitting the text into groves and finding a damaged
  My Skyline's plan are only tested.
- The compiler checks that only `write` in saving.stet writes to the browser's storage, and only to
  save the game or to dismiss the notice of damage. What it writes and when is only tested, as is a
  tab's memory of what it last saw and has yet to store.

### What the tests do

- A referee with its own plain copy of the rules for bites and nights checks every twig after every
  *tick*, which is a thirtieth of a second of play. It watches 22 days of each grove, 14 of each of
  twelve drawn plans, and drawn lure moves in drawn groves and plans, with a calf of any size. It
  also checks the sizes of the necks, and how much a thorn or bitterness takes from a twig's taste.
- A simple test player wins the first four groves and the first plan, moving the lures only at dawn.
  Those four also have to play and be saved as they were before there were plans.
- Eight games whose marks change at drawn times, at wins too, are compared after every tick of six
  days with games whose marks don't.
- Page tests play the example above, press the buttons and keys, and read the cards and the banner.
  They drag with two fingers too, and have the browser cancel a drag. They sample the picture's
  pixels, for the thought bubbles and for the size of the calf and its fan among others. Another test
  checks that a giraffe's mouth is at the leaves that it bites.
- After every event of every page test, the tab's copy of the save has to match the game, unless a
  day or a lure's move is under way. Two tabs also take drawn steps as storage fills and empties,
  and what they store, show and warn of has to match a model.
- Tests look for a save, a link or a plan that makes the page panic. They put extreme values in each
  kind of number that a game or a plan has, and play a day of whatever opens. Others draw slips in a
  grove's text and in links.
- A script restarts Chromium's graphics process under the grove, the planner's picture and the key
  to the leaves.

Nothing tests how the sound sounds, the falling leaflets, the words that are shown when a browser
won't copy a link, or the limits under "When a save can be lost". Swipes are tried with Chromium's
emulated touch, and not on a phone.

## The rules of the grove

### The giraffes

A *stand* is where a giraffe is and which way it faces. A giraffe sips at the lure that it craves,
faces the middle of the nearest crown and shuffles up to 80 cm each way. With nothing tasty there, it
sulks for a few seconds and wanders off. If it missed yesterday's meal, it eats half of today's
before it comes to a lure. Dusk can come before it's full.

- **A giraffe takes the tastiest leaves that its neck can reach** from where it stands, at the calf's
  present size. That's so of every bite in a tick, given what the earlier ones left. Other things
  being equal, sweeter tastes better, and thornier or more bitter tastes worse. A neck never stretches
  or bends back over the body, and nothing out of reach loses a leaf or a bud.
- **It doesn't refuse good food.** Once it has stretched out to its favorite, it bites, unless it's
  full. Short of its meal, it starts to sulk only if there's nothing tasty from any stand by its
  lure, and gives up for the day only if there's none from any stand that it would wander to. Which
  stands those are, and that it walks to its food and stretches out, are only tested.
- **Each cluster that's eaten leaves its twig and counts toward one meal,** which is the eater's.
  Every cluster that ever grew is on a twig, in one of today's meals or in an earlier one. A full
  giraffe takes no more.
- **Every night is a whole night,** including the one after a win. The day goes up by one, and each
  giraffe wakes where it stood, hungry just if it was short of its meal.
- **The calf grows** on each night after a full meal, for twelve such nights, and at no other time.
  Its reach rises each time, and stays below Amara's.
- **Only the player moves a lure,** and it's always where a player could put it.

### The trees

- **There are no shears.** A tree changes only by the giraffes' bites, and by one night's growing as
  each night falls. Moving a lure or starting a day changes none.
- **New shoots come only from surviving buds,** on the same twig or on a twig beside it on the same
  tree. A bud is lost just when its twig is stripped while bitter or thorny, and never on a wild
  tree. No leaf grows by day, or is lost in the night's growing.
- **A browsed branch fights back.** Each bite makes the whole branch more bitter, and a branch that
  was bitten gains one thorn that night, each up to a limit. No other branch does. Bitterness fades
  every night. A thorny twig's bud that has rested for three nights carries at least two clusters.

A neighbor's shoot fills a hole after 4 nights, and creeps over an edge after 12. Thorns wear off,
and a twig that's never browsed keeps its one cluster.

### Winning and records

- **Likeness is the share of twigs cleared outside the outline times the share kept inside it,**
  rounded down. Clearing nothing scores 0, as does keeping nothing. A score of 100 takes a perfect
  trim.
- **A grove is won at the first dusk that earns it,** with all three giraffes full and every shape's
  likeness at or above the present mark. A win comes at no other time.
- **A record comes only from a win in that grove, with that very plan.** Saving a won game always
  counts it, and saving any game never loses a record or makes one worse.

A record is the fewest days that a win has taken. Twigs within 28 cm of the dotted line don't count
toward the likeness. That's measured straight across and straight up and down, so a twig that's
nearer than that to a slanted line can still count.

### Twigs that Toto outgrows

As Toto grows, he gets too tall for the lowest twigs. A twig is *outgrown* when it has leaves, is to
be cleared, and is lower than any giraffe now browses. It still counts against the likeness.

A shape's card says how many twigs are outgrown, and the best likeness that's left. It also says how
many more Toto will outgrow, and after how many full meals the first goes, counting today's until
night falls. A bare twig gets no warning, and may be outgrown as soon as it sprouts.

- **No giraffe can reach an outgrown twig,** from any stand, now or when Toto is older. Every other
  twig to clear, up to Juma's 5.85 m, is at a height that one of them browses. That none is higher
  is only tested. For each leafy twig, the count of full meals until it's outgrown is exact.

## The page

### The picture

Red crosses show a shape's twigs to clear only once at most two fifths of them are left, so a shape
that has just one or two never gets any. An outgrown twig never gets a cross, and has a gray square
whenever the dotted line is shown.

On a narrow screen the picture scrolls sideways. While the middle of a lure's handle is out of view,
a marker shows under the picture at that edge, clear of the crowns and the handles. Pressing it
scrolls to the handle and gives that the focus. If the browser resets its graphics, every picture
comes back by itself.

### Undo and Replant

Replant starts the grove again with the same plan, and doesn't ask first. Undo takes back up to 30
days, replantings or changes of mark, until you reload, go to another grove or play this one in
another tab. There's no Redo.

## My Skyline

Winning The Long Skyline leads on to My Skyline. It starts with the *first plan*, which is umbrella,
wild, arch, wild, hourglass at 75%, and plays exactly as The Long Skyline does.

### Plans

A *plan* is a row of pieces and a mark. A piece is a wild tree, an umbrella, an hourglass, an arch
(two trees) or an own shape. An *own shape* has the hourglass's tree, and its outline from 590 cm up.
Below that you set its half-width at 80, 190, 300, 410 and 520 cm. Straight lines join these, and the
bottom is flat. Nothing promises that a plan can be won.

- **A plan is allowed just when it meets these limits,** and no link or save gives any other. Its row
  has 2 to 6 trees, with a wild tree and a shape. Its mark is from 50% to 100% in steps of 5, and
  each half-width is from 0 to 300 in steps of 20. Each own shape also has a twig to clear, but that
  limit is only tested, and checked on every new game and change of mark.
- **A row is planted with the same trees whatever its mark,** and a game never changes its row.

The first trunk stands at 420 cm. An arch's trunks are 480 apart, and other neighbors 720. The grove
ends 420 after the last trunk, and if that's under 2400, the row is centered in 2400. The water
starts 200 right of the first wild trunk, and the salt 170 left of the last.

Each plan has its own record. Two plans are the same only if their pieces, order, widths and mark all
are. The planner shows the record of the plan that's being edited, and the grove's button shows that
of the one that's planted.

### The planner

Plan pauses the day and opens the planner. Cancel and Escape change nothing, and leave the day
paused. While the plan there isn't allowed, the planner says why, and Plant and Share are disabled.
No more can be added to a row that has over 6 trees.

To move a piece, drag its handle, or tap the handle and then its new place, or press Space on it and
use the arrow keys. A slider is set by a tap, a sideways drag or its keys. A swipe up or down leaves
the plan as it was, unless it starts on a piece's handle.

The mark stays in view with the planner's buttons while the pieces scroll. In a short window the
picture shrinks to leave room for a piece, and on a phone held sideways it moves beside the pieces.

### Planting a plan

Plant opens My Skyline at day 1 with the plan, and Undo brings back the earlier plan and game.
Planting the plan that's already there keeps its game.

Beside its buttons, the planner says that Plant will replace the game, and gives that game's day. It
does so just when Plant is enabled and would replace a My Skyline game that has reached its first
dusk, whichever grove is open. If pressing Plant turns up another tab's game that this tab hadn't
heard of, nothing is planted. The planner stays open and names that game, so it takes a second press.

### Changing the mark

Keep my trees is shown just when the plan in the planner, from a link too, has My Skyline's row and
another mark. It goes to My Skyline, takes a half-played day back to its dawn, and carries on that
game with the new mark. That's one step for Undo.

- **Changing the mark keeps the rest of the game.** The day, the trees, the giraffes, Toto's size and
  the lures stay as they are. A fixed grove's mark never changes.
- **A win belongs to the mark that it was earned at.** It doesn't carry over, and the change itself
  never wins. If the game was waiting on a win, that dusk is judged again.

So the old mark keeps its record, and a win at the new one counts the days from day 1. If the banner
was showing, it goes, and the game waits at that dusk. When you press End day, it wins or night
falls. The same moves give the same trees, whatever the mark is and whenever it's changed.

### Sharing a plan

Share shows and copies a link that holds the plan alone, such as `/#plan=wild-arch-75`. Opening one
shows that plan in the planner, and changes no game until you press Plant or Keep my trees. After
either, or Cancel, a reload doesn't offer it again.

A link that's cut short, or holds no allowed plan, says so until that's dismissed, and changes
nothing. One that has lost everything after its # just opens the page.

## Saving

Each grove is saved in the browser, lures and all, except between dawn and dusk. So a day that you
leave half played begins again.

If another tab plays the same grove, this one drops what it was doing and carries on from that save.
A reload opens the grove that any tab saved last, which may not be this tab's.

- **Saving one grove leaves the other groves' games alone.** Nor does it replace that grove's game if
  that has changed since the tab last saw it. A saved game that isn't damaged is the one that's opened.

### When a save fails

If a save fails, as when storage is full, a warning says so and the tab plays on. Once it's
dismissed, the warning comes back with each day that ends unsaved. When there's room again, the tab's
next save stores what it has played and won in every grove, and the warning goes.

- **Catching up never replaces a game that another tab has saved meanwhile.** Each other game of this
  tab's is kept, unless that grove's save has been damaged. Both sides' records are kept, at their
  best, and none is made up.

So where another tab has saved the same grove, or its save has been damaged, this tab's unsaved days
there are dropped, though a win among them still counts.

### When a save is damaged

A grove's save is damaged if it can't be read, if a number is out of its range, if its leaves don't
add up or its twigs aren't the grove's, or if it's from the middle of a day. So is one with a lure
where no player could put it, without one giraffe of each size, with a giraffe stretching to a twig
that isn't there, or with a count of days or leaves that's negative or over 2^56. Other edits by
hand go unnoticed.

A damaged grove starts again at day 1. My Skyline keeps its plan, unless that's unreadable or not
allowed, and then it gets the first plan. A record whose plan has been edited to one that isn't
allowed is kept, and never shown. Damage outside the groves' games, such as text that's cut short,
starts everything again.

A notice says what had to start again, and stays through reloads until it's dismissed in any tab. The
last damaged text is kept in the browser, as "topiary.unread".

- **A damaged grove costs only itself.** Once a damaged save has been split into its groves, every
  undamaged game and every record is kept, its own too. Just the groves that were dropped are added
  to the notice, and only dismissing it clears that.

### When a save can be lost

- A browser that's killed can lose its last minute of saves, with no notice.
- If two tabs save within a few milliseconds, even in different groves, one save may be lost without
  a word.
- A tab that's left open across a deploy may not save until it's reloaded. It shows the warning of a
  failed save meanwhile.
- A version of the page from before My Skyline can't read a save that has it, and takes that for
  damage to everything. One from before Keep my trees takes a game that's waiting for End day for
  damage to My Skyline.

## The code

- site/src/rules/ has the game, in whole centimeters and ticks, with no vars or views. Start with
  grove.stet. laws.stet has the words that a game's claims are written in.
- A *site* is what a game is played with and a record belongs to, and a *slot* is a grove's button
  and save. My Skyline is one slot, with a site for each plan. The *journal* is the save, with every
  grove's game and the records. Its parts backlog.stet and rescue.stet merge unsaved changes and
  read damaged text.
- site/src/paint/ draws a game on a canvas, and can't change it.
- site/src/session.stet runs the game, saving.stet keeps the journal in the browser, and
  planning.stet has the plan that's being edited. The files beside them have the views.
- Tests are filed by subject, beside the code. player.tests has the page tests' shared steps, and
  full_storage.tests has the model of two tabs. In rules/, keeper.tests is the test player,
  referee.tests is the referee, and sample_games.tests and sample_saves.tests have what tests start
  from.
- test/ has the script that restarts Chromium's graphics, which no page test can do.

The page uses Stet's look, icons, dialog, toasts, tooltips, shortcuts, storage, router, extra/sortable
and extra/undo. It leaves widgets/tabs, since going to another grove ends a half-played day and is
more than a change of panel. It leaves extra/zoomable, whose drags and arrow keys are the ones that
move the lures. It leaves widgets/range_slider, which has two thumbs. It shows a failed save as a
toast and not by storage's own notice, which stays away once it's dismissed.
