# Topiary by Giraffe

A game in a web page. You shape an acacia grove with nothing but the appetites of three giraffes:
Juma is tall, Amara is middling and Toto is a calf. The trees fight back with thorns and bitter
leaves. There are five groves: an umbrella, an arch, an hourglass, a skyline of all three, and
My Skyline, which you design.

It's written in Stet, whose pages are experimental. It has only been tried in Chromium.

    stet run --watch    # serves it at http://127.0.0.1:8080
    stet prove          # proves the claims
    stet test           # runs the tests, which need Node 22.15 or later, and Chromium
    stet test --scripts # also restarts Chromium's graphics under the built page, by Python 3
    stet release        # writes the site to site/dist

## How to play

At dawn, drag the **water** and the **salt** along the ground, or move them with the arrow keys.
Each day one giraffe wants salt and two want water, and a colored fan shows what each will be able
to reach. Start the day, and have them eat what's outside the dotted line. You can pause, and move a
lure at any time. You win at a dusk when every shape is at its mark and all three giraffes are full.

On a narrow screen the picture scrolls sideways. While the middle of a lure's handle is out of view,
a marker shows under the picture at that edge, clear of the crowns and the handles. Pressing it
scrolls to the handle and gives that the focus. If the browser resets its graphics, every picture
comes back by itself.

Twigs within 28 cm of the dotted line don't count. That's measured straight across and straight up
and down, so a twig that's nearer than that to a slanted line can still count. Red crosses mark a
shape's twigs to clear only once at most two fifths of them are left, so a shape that has just one or
two never gets any.

As Toto grows, he gets too tall for the lowest twigs. A twig is **outgrown** when it has leaves, is
to be cleared, and is lower than any giraffe now browses. It still counts against the likeness. It
never gets a red cross, and has a gray square whenever the dotted line is shown. A shape's card says
how many are outgrown, and the best likeness that's left. It also says how many more Toto will
outgrow, and after how many full meals the first goes, counting today's until night falls.

**How to play** on the page has a key to the leaves, and the keyboard's shortcuts. **Undo** takes
back up to 30 days, replantings or changes of mark, until you reload, go to another grove or play
this one in another tab. Replant doesn't ask first, and there's no Redo. The keys move a lure by
20 cm, or by 2 m with Shift, and have no finer step. The camera saves a postcard.

Each grove is saved in the browser, lures and all, except between dawn and dusk. So a day that you
leave half played begins again. If another tab plays the same grove, this one drops what it was
doing and carries on from that save. A reload opens the grove that any tab saved last, which may not
be this tab's. A browser that's killed can lose its last minute of saves, with no notice. A tab that's
left open across a deploy may not save until it's reloaded, and shows the warning below meanwhile.

If a save fails, as when storage is full, a warning says so and the tab plays on. After Dismiss, the
warning comes back with each day that ends unsaved. Once there's room, the tab's next save stores
all that it has played and won, in every grove, and the warning goes. Other tabs' games and records
are left alone. So where another tab has saved the same grove meanwhile, or its save has been
damaged, this tab's unsaved days there are dropped, though a win among them still counts.

A grove whose save is damaged starts again at day 1. Every other grove stays, and so does every
record, its own too. Damage outside the groves' games, such as text that's cut short, starts
everything again. Either way the last damaged text is kept in the browser, as "topiary.unread".
A notice says what had to start again. It stays, through reloads too, until it's dismissed in any tab.

A grove's save is damaged if it can't be read, if a number is out of its range, if its leaves don't
add up or its twigs aren't the grove's, or if it's from the middle of a day. So is one with a lure
where no player could put it, without one giraffe of each size, with a giraffe stretching to a twig
that isn't there, or with a count of days or leaves that's negative or over 2^56. Other edits by
hand go unnoticed.

## My Skyline

A **plan** is a row of pieces and a mark, from 50% to 100% in steps of 5. A piece is a wild tree, an
umbrella, an hourglass, an arch (two trees) or an own shape. A plan is **allowed** if its row has 2
to 6 trees, with a wild tree and a shape, and each own shape has a twig to clear. Nothing promises
that it can be won.

An **own shape** has the hourglass's tree, and its outline from 590 cm up. Below that you set its
half-width at 80, 190, 300, 410 and 520 cm, each from 0 to 300 in steps of 20. Straight lines join
these, and the bottom is flat.

The first trunk stands at 420. An arch's trunks are 480 apart, and other neighbors 720. The grove
ends 420 after the last trunk, and if that's under 2400, the row is centered in 2400. The water
starts 200 right of the first wild trunk, and the salt 170 left of the last. A row always gives the
same trees. The **first plan** is umbrella, wild, arch, wild, hourglass at 75%, and plays exactly as
The Long Skyline does.

**Plan** pauses the day and opens the planner. While the plan there isn't allowed, it says why, and
Plant and Share are disabled. No more can be added to a row that has over 6 trees. A piece is moved
by its handle: drag it, tap it and then its new place, or press Space and the arrow keys. Cancel and
Escape change nothing, and leave the day paused. **Plant** opens My Skyline at day 1 with that plan,
and Undo brings back the earlier plan and game. Planting the plan that's already there keeps its
game, and Replant keeps the plan. Winning The Long Skyline leads on to My Skyline. The mark stays in
view with the planner's buttons while the pieces scroll. In a short window the picture shrinks to
leave room for a piece, and on a phone held sideways it moves beside the pieces.

A swipe up or down leaves the plan as it was, unless it starts on a piece's handle. A slider is set
by a tap, a sideways drag or its keys.

Beside its buttons, the planner says that **Plant will replace the game**, and gives that game's day.
It does so just when Plant is enabled and would replace a My Skyline game that has reached its first
dusk, whichever grove is open. If pressing Plant turns up another tab's game that this tab hadn't
heard of, nothing is planted: the planner stays open, and names that game.

**Keep my trees** is shown just when the plan in the planner, from a link too, has My Skyline's row
and another mark. It goes to My Skyline and carries on that game with the new mark, as one step for
Undo. The day, the trees, the giraffes and the lures stay as they are, except that a half-played day
goes back to its dawn. The same moves give the same trees, whatever the mark is and whenever it's
changed.

A win belongs to the mark that it was earned at. So after a change the old mark keeps its record,
and the new one has to be won at a dusk, counting the days from day 1. If the banner is showing, it
goes, and the game waits at that same dusk. **End day** then has that dusk judged by the new mark:
it wins, or night falls.

Each plan has its own record. Two plans are the same only if their pieces, order, widths and mark
all are. The planner shows the record of the plan that's being edited, and the grove's button that
of the one that's planted. If My Skyline's save is damaged, it starts again with its plan, or with
the first plan if the plan itself is damaged: unreadable, or not allowed. A record whose plan has
been edited to one that isn't allowed is kept, and never shown. A version of the page from before
My Skyline can't read a save that has it, and takes that for damage to everything. One from before
Keep my trees takes a game that's waiting for End day for damage to My Skyline.

**Share** shows and copies a link that holds the plan alone, such as `/#plan=wild-arch-75`. Opening
one shows that plan in the planner, and changes no game until Plant or Keep my trees. After either,
or Cancel, a reload doesn't offer it again. A link that's cut short, or holds no allowed plan, says
so until that's dismissed, and changes nothing. One that has lost everything after its # just opens
the page.

## The rules

These are **proved**, in site/src/rules/. The rules about a game hold in the first four groves and in
every allowed plan, whichever of the game's methods is called, even one that's added later. A *tick*
is a thirtieth of a second of play, and a *stand* is where a giraffe is and which way it faces. The
*journal* is the save, with every grove's game and the records.

- **A giraffe takes the tastiest leaves that its neck can reach** from where it stands, at the calf's
  present size. That's so of every bite in a tick, given what the earlier ones left. Other things
  being equal, sweeter tastes better, and thornier or more bitter tastes worse. A neck never stretches
  or bends back over the body, and nothing out of reach loses a leaf or a bud.
- **It doesn't refuse good food.** Once it has stretched out to its favorite, it bites, unless it's
  full. Short of its meal, it starts to sulk only if there's nothing tasty from any stand by its
  lure, and gives up for the day only if there's none from any stand that it would wander to. That it
  walks to its food and stretches out is only tested, and dusk can come before it's full.
- **Each cluster that's eaten leaves its twig and counts toward one meal,** which is the eater's.
  Every cluster that ever grew is on a twig, in one of today's meals or in an earlier one. A full
  giraffe takes no more.
- **New shoots come only from surviving buds,** on the same twig or on a twig beside it on the same
  tree. A bud is lost just when its twig is stripped while bitter or thorny, and never on the pale
  wild trees. No leaf grows by day, or is lost in the night's growing.
- **A browsed branch fights back.** Each bite makes the whole branch more bitter, and a branch that
  was bitten gains one thorn that night, each up to a limit. No other branch does. Bitterness fades
  every night. A thorny twig's bud that has rested for three nights carries at least two clusters.
- **There are no shears.** A tree changes only by those bites, and by one night's growing as each
  night falls. Moving a lure or starting a day changes none, and only the player moves a lure.
- **Every night is a whole night,** including the one after a win. The day goes up by one, and each
  giraffe wakes where it stood, hungry just if it was short of its meal.
- **The calf grows** on each night after a full meal, for twelve such nights, and at no other time.
  Its reach rises each time, and stays below Amara's.
- **A grove is won at the first dusk that earns it,** with all three giraffes full and every shape's
  likeness at or above the present mark. A win comes at no other time.
- **Changing the mark keeps the rest of the game.** Only a plan with the same row is taken, so a fixed
  grove never changes. The day, the trees, the giraffes, Toto's size and the lures stay as they are.
  A win at the old mark doesn't carry over, and the change itself never wins. If the game was waiting
  on a win, that dusk is judged again. A row is planted with the same trees whatever its mark. That
  the same moves then give the same trees is only tested.
- **Likeness** is the share of twigs cleared outside the outline times the share kept inside it,
  rounded down. Clearing nothing scores 0, as does keeping nothing. A score of 100 takes a perfect
  trim.
- **A record comes only from a win in that grove, with that very plan.** Saving a won game always
  counts it, and saving any game never loses a record or makes one worse.
- **A plan is allowed just when it meets the limits above,** and no link or save gives any other. A
  game never changes its row. One limit isn't proved: that an own shape has a twig to clear. That's
  tested, and checked on every new game and change of mark. That a link gives its plan back, and is
  refused when it's cut short, is only tested.
- **Saving one grove leaves the other groves' games alone.** Nor does it replace that grove's game if
  that has changed since the tab last saw it. A saved game that isn't damaged is the one that's opened.
- **Catching up after a failed save loses nothing else.** When a tab's unsaved changes are put on top
  of what's stored, a game that another tab has saved meanwhile stays. So does each other game of
  this tab's, unless that grove's save has been damaged. Both sides' records are kept, at their
  best, and none is made up.
- **A damaged grove costs only itself.** Once a damaged save has been split into its groves, every
  record and every undamaged game is kept, and just the groves that were dropped are added to the
  notice. Only dismissing it clears that.
- **A lure is always where a player could put it.** A saved one is checked as it's read.
- **No giraffe can reach an outgrown twig,** from any stand, now or when Toto is older. Every other
  twig to clear, up to Juma's 5.85 m, is at a height that one of them browses. That none is higher
  is only tested. For each leafy twig, the count of full meals until it's outgrown is exact. A bare
  twig gets no warning, and may be outgrown as soon as it sprouts.

Where those proofs stop:

- They're about calls that return, and assume that the code which a claim calls returns too. They
  don't rule out a panic, and indexes and ranges that aren't proved are checked at run time.
- They take a grove's layout as given. Which twigs are wild or share a branch, which shapes and mark
  a grove is judged by, and which twigs are inside an outline are only tested.
- They're about one game or one journal, and not about the page's buttons. Undo, Replant, Plant and
  going to another grove swap the whole game for another, and Keep my trees first takes a half-played
  day back to its dawn. All of that is only tested.
- The rules about records and saved games are proved of `Journal.note` and `Backlog.on_top_of`, which
  are all that change them today. Of a new method of the journal, only "no record is lost" would be
  proved.
- Reading a save's text, telling what's damaged, splitting the text into groves and finding a damaged
  My Skyline's plan are only tested.
- The compiler checks that only three functions in session.stet write to the browser's storage. What
  they write and when is only tested, as is a tab's memory of what it last saw and has yet to
  store. If two tabs save within a few milliseconds, even in different groves, one save may be lost
  without a word.
- They say nothing of what's drawn.

These are **only tested**:

- Which stands a giraffe chooses among, and which it takes. It sips at the lure that it craves, faces
  the middle of the nearest crown and shuffles up to 80 cm each way. With nothing tasty there, it
  waits a few seconds and wanders off. If it missed yesterday's meal, it eats half of today's before
  it comes to a lure.
- The sizes of the necks, and how much a thorn or bitterness takes from a twig's taste.
- That a neighbor's shoot does come. It fills a hole after 4 nights, and creeps over an edge after
  12. Thorns wear off, and a twig that's never browsed keeps its one cluster.
- Which side of an outline a twig is on, and which twigs are too near the line to count.
- That the first four groves and the first plan can be won, which a simple test player does by moving
  the lures only at dawn. That those four play and are saved as they were before there were plans,
  and that the first plan plays as The Long Skyline does.
- Where a plan's trunks and lures stand, and an own shape's outline.
- That the mark steers no giraffe. Eight games whose marks change at drawn times, at wins too, are
  compared after every tick of six days with games whose marks don't.
- The planner, its picture and what stays in view, Plant and what's said before it, Keep my trees
  and their Undo, which record is shown, and opening a link. Nothing tests the words that are shown
  when a browser won't copy one. Swipes are tried with Chromium's emulated touch, not on a phone.
- The page: dragging, with two fingers or canceled by the browser too, keys, undo, the banner, the
  cards' figures, the thought bubbles, sampled pixels of the picture, that the calf and its fan are
  painted at its present size, and that a giraffe's mouth is at the leaves that it bites.
- Saving, with two tabs or a full browser too. After every event of every page test, the tab's
  journal has to match the game, unless a day or a lure's move is under way. Two tabs take drawn
  steps as storage fills and empties, and what they store, show and warn of has to match a model.
- That the grove, the planner's picture and the key to the leaves come back after Chromium's graphics
  process restarts.
- That no save, link or plan makes the page panic. Tests put extreme values in each kind of number
  that a game or a plan has, and play a day of whatever opens. Others draw slips in a grove's text
  and in links.
- The notice, the copy of a damaged text, the gray squares and the crosses, a card's totals of
  outgrown twigs and its best likeness, and the markers for lures that are out of view.

A referee with its own plain copy of the rules for bites and nights checks every twig after every
tick. It watches 22 days of each grove, 14 of each of twelve drawn plans, and drawn lure moves in
drawn groves and plans, with a calf of any size.

Nothing tests how the sound sounds, or the falling leaflets.

## The code

- site/src/rules/ has the game, in whole centimeters and ticks, with no vars or views. Start with
  grove.stet. laws.stet has the words that a game's claims are written in. keeper.tests is the test
  player, and referee.tests is the referee. A *site* is what a game is played with and a record
  belongs to, and a *slot* is a grove's button and save. My Skyline is one slot, with a site for
  each plan.
- site/src/paint/ draws a game on a canvas, and can't change it.
- site/src/session.stet has the page's state, and planning.stet the plan that's being edited. The
  files beside them have the views.
- test/ has the script that restarts Chromium's graphics, which no page test can do.

The page uses Stet's look, icons, dialog, toasts, tooltips, shortcuts, storage, router, extra/sortable
and extra/undo. It leaves widgets/tabs, since going to another grove ends a half-played day and is
more than a change of panel. It leaves extra/zoomable, whose drags and arrow keys are the ones that
move the lures, so on a phone the picture just scrolls sideways. It leaves widgets/range_slider,
which has two thumbs. It shows a failed save as a toast and not by storage's own notice, which stays
away once it's dismissed.
