# Reviews

## 2027-01-09, at bcfbb2f

I found two bugs. Neither loses a game, and Keep my trees did what its ticket asks.

**What I tried.** All of this was on the built page in Chromium, apart from the last item.

- The ticket's first case, and then changing the mark at a win and again at the waiting dusk.
- Some 950 random steps in two tabs, checked against a model of the saves and of Undo: days, half
  days, Undo, Replant, Plant, links, other groves and reloads. About 250 were Keep my trees, at dawn,
  by day, at a win and at the waiting dusk.
- Storage that's full or blocked, a tab brought back by Back after another had played, and two tabs
  saving at once.
- Links that are cut short, percent-encoded, 500 KB long, or have a query or a huge number. Keys
  pressed behind How to play, and Escape in the middle of moving a piece.
- The planner in windows from 320 to 1920 wide, and the speed of a day with five own shapes.
- In tests that I didn't keep: 720 days of 24 new plans under the referee, with the lures often at
  the edges, and each judged twig's distance from its outline.

### Bugs

**1. On a phone held sideways, the planner's pieces can't be seen or edited.**

- Input: in a touch window of 640 by 300, or 568 by 320, open My Skyline and press Plan.
- Right answer: README.md says that the mark "stays in view with the planner's buttons while the
  pieces scroll", and the ticket asks for that on a phone too. So the pieces have to be usable.
- What it did: the pieces and the Add buttons are in a strip 8 pixels high, where one piece needs 54.
  Scrolling the dialog shows no more of them. At 740 by 280 the strip is 17 pixels.
- Share makes it worse. At 844 by 340 it shrinks the strip from 77 pixels to 8, so no piece can be
  edited until the mark is moved. At 640 by 300 it pushes the mark's slider and the buttons out of
  view, below the dialog's edge. Upright phones were fine.

**2. Twigs within 28 cm of a slanted line do count.** This one is small.

- Input: in The Long Skyline, take the hourglass's twig at (3978, 242), 26 cm outside its line, and
  the arch's at (2239, 518), 22 cm inside. I made each bare in the save, and read the cards.
- Right answer: neither card changes. README.md says "twigs within 28 cm of the line don't count".
- What it did: the hourglass went from 22 twigs to clear to 21, and from 0% to 4%. The arch went from
  0 gaps to 1. In `/#plan=wild-own.300.0.300.0.300-100`, the twig at (1558, 422) is only 11 cm inside
  the line, and counts as a gap. The Gateway has such a twig too, and The Timekeeper has two.
- The four fixed groves have to play as before, so the owner may prefer to change the sentence.

### For the owner to decide

These follow README.md, but could hurt a player.

- **A twig can be outgrown with no warning.** In First Shade, put the water at 1030 and the salt at
  1200, and leave them. At the dawn of day 5 the card has no warning. At the dawn of day 6 it says
  "1 outgrown, 98% at best". The warning leaves out bare twigs, even one whose bud is about to sprout.
  In a plan at 100%, one such twig means that the game can't be won.
- **Planting a friend's link can lose a long game for good.** With My Skyline at day 18, I opened a
  link to another row and pressed Plant. The planner said nothing of the game that it would replace.
  After a look at First Shade, Undo was disabled, and the old plan and game were gone.
- **Two tabs that save at once lose one save without a word,** even in different groves. With a lure
  moved in each at the same instant, one move was lost in 10 tries of 10. At 15 ms apart, none was.
- **One bad record costs every grove and record.** A record edited to 0 days started everything
  again, with the notice. I found no way for play to write one.

## 2027-01-09, a second review, at 93a8ec8

I found four more bugs. The first loses games and records, though it takes a failed save to start it.
The two above are still open.

**What I tried.** All of this was on the built page in Chromium, apart from the last item.

- Storage that fills and then has room again, with one tab and with two. A frozen tab, a killed
  browser, a slow script, and a restart of the browser's graphics process.
- Swipes in the planner, dragging lures that overlap, dark mode, a default font of 24 pixels, and a
  postcard.
- Undo after 33 days, a day's speed after twelve changes of grove, shortcuts with Ctrl, Alt or a
  capital, and where the focus goes. Links opened over the planner and How to play, Back and Forward.
- Own shapes with very little to clear.
- In tests that I didn't keep: some giraffe can reach every twig to clear above 130 cm from a lure,
  in 36 groves and plans at three sizes of Toto. I also looked for hunger in 16 games of up to 20 days.

### Bugs

**1. After one failed save, a tab can stop saving until it's reloaded, even once there's room.**

- Input: play a day of First Shade in tab A, and open tab B. Fill the site's localStorage with other
  keys. In A press My Skyline, and dismiss "Your changes couldn't be saved on this device". Remove
  those keys, move a lure in B, and close B. In A plant `/#plan=wild-umbrella-85`, and win it in
  three days with the moves of the ticket's first case. Reload A, and press My Skyline.
- Right answer: the won game, and its record. There was room for every one of those saves, B never
  touched My Skyline, and README.md says that each grove is saved. With no tab B, saving does resume.
- What it did: A showed the banner and "3 days", and no warning, but had saved nothing. After the
  reload My Skyline was the first plan at day 1, with no record. In another run, with The Gateway,
  A's later day in The Timekeeper wasn't saved either.

**2. On a phone, scrolling the planner's pieces changes an own shape.**

- Input: in a touch window of 390 by 760, plant a wild tree and three own shapes at 75%, and play a
  day. Open a link to that row at 60%, which shows Keep my trees. Swipe straight up by 150 pixels to
  see the other pieces, starting near the right end of the first own shape's "At 190 cm" slider.
- Right answer: the pieces scroll, and the plan stays as it is. They can't all be seen without
  scrolling, and sliders cover much of each one.
- What it did: the pieces scrolled, and that half-width jumped from 60 to 260. Keep my trees went
  away, and Plant then replaced the game with a shape that nobody chose. A swipe down does it too.
  The planner has no way back to the old width but Cancel, which drops the link and any other edits.

**3. Every tree vanishes when the browser resets its graphics.**

- Input: in a Chromium that draws canvases on the GPU, open First Shade at dawn, and have the GPU
  process restart, as it does after a driver's reset. I used `--use-angle=swiftshader` with
  `--ignore-gpu-blocklist`, and DevTools' `Browser.crashGpuProcess`.
- Right answer: once the canvas has had `contextrestored`, the whole picture is back.
- What it did: the sky, the giraffes, the lures and the fans came back, on a plain with no trees and
  no outline. Waiting and moving a lure didn't bring them back, and pressing Guides did. The game
  itself wasn't harmed.

**4. A shape with only two twigs to clear never gets a cross.** This one is small.

- Input: plant `/#plan=wild-own.180.160.240.240.240-50`, put the water at 1280, and play a day.
- Right answer: a cross on the twig that's left. How to play says "Crosses mark the last twigs to
  clear", and the card says "1 twig to clear".
- What it did: there's no cross, then or on day 1. Several clusters stick out over the line, and
  nothing shows which of them counts, though that one is worth half the score.

### For the owner to decide

- **A browser that's killed loses days that had been saved.** I played five days on Fast, and killed
  Chromium two seconds after the dawn of day 6. It reopened at day 2, with no notice. Stet's guide
  says that a slot can lose a minute of saves this way, and README.md doesn't mention it.
- **Dusk can come before a giraffe with plenty to eat is full,** as README.md says. In
  `/#plan=wild-umbrella-umbrella-umbrella-umbrella-wild-75`, with the lures never moved, Juma has 30
  tasty twigs by the lure at the dawn of day 17, never sulks, and ends at 15 of 16. Nothing warns of
  it, and it would cost a win. It was rare: I saw it once, in a test of the rules.
- **A reload opens the grove that any tab saved last.** With First Shade in one tab and then The
  Gateway in another, reloading the first shows The Gateway at day 1. Nothing is lost, but it looks so.
