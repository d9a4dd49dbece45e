# Reviews

## 2027-01-09, at bcfbb2f

I found two bugs. Neither loses a game, and Keep my trees did what its ticket asks.

**What I tried.** All of this was on the built page in Chromium, apart from the last item.

- The ticket's first case, and then changing the mark at a win and again at the waiting dusk.
- Some 950 random steps in two tabs, checked against a model of the saves and of Undo: days, half
  days, Undo, Replant, Plant, links, other groves and reloads. About 250 were Keep my trees, at dawn,
  by day, at a win and at the waiting dusk.
- Storage that's full or blocked, a tab brought back by Back after another had played, and two tabs
  saving at once.
- Links that are cut short, percent-encoded, 500 KB long, or have a query or a huge number. Keys
  pressed behind How to play, and Escape in the middle of moving a piece.
- The planner in windows from 320 to 1920 wide, and the speed of a day with five own shapes.
- In tests that I didn't keep: 720 days of 24 new plans under the referee, with the lures often at
  the edges, and each judged twig's distance from its outline.

### Bugs

**1. On a phone held sideways, the planner's pieces can't be seen or edited.**

- Input: in a touch window of 640 by 300, or 568 by 320, open My Skyline and press Plan.
- Right answer: README.md says that the mark "stays in view with the planner's buttons while the
  pieces scroll", and the ticket asks for that on a phone too. So the pieces have to be usable.
- What it did: the pieces and the Add buttons are in a strip 8 pixels high, where one piece needs 54.
  Scrolling the dialog shows no more of them. At 740 by 280 the strip is 17 pixels.
- Share makes it worse. At 844 by 340 it shrinks the strip from 77 pixels to 8, so no piece can be
  edited until the mark is moved. At 640 by 300 it pushes the mark's slider and the buttons out of
  view, below the dialog's edge. Upright phones were fine.

**2. Twigs within 28 cm of a slanted line do count.** This one is small.

- Input: in The Long Skyline, take the hourglass's twig at (3978, 242), 26 cm outside its line, and
  the arch's at (2239, 518), 22 cm inside. I made each bare in the save, and read the cards.
- Right answer: neither card changes. README.md says "twigs within 28 cm of the line don't count".
- What it did: the hourglass went from 22 twigs to clear to 21, and from 0% to 4%. The arch went from
  0 gaps to 1. In `/#plan=wild-own.300.0.300.0.300-100`, the twig at (1558, 422) is only 11 cm inside
  the line, and counts as a gap. The Gateway has such a twig too, and The Timekeeper has two.
- The four fixed groves have to play as before, so the owner may prefer to change the sentence.

### For the owner to decide

These follow README.md, but could hurt a player.

- **A twig can be outgrown with no warning.** In First Shade, put the water at 1030 and the salt at
  1200, and leave them. At the dawn of day 5 the card has no warning. At the dawn of day 6 it says
  "1 outgrown, 98% at best". The warning leaves out bare twigs, even one whose bud is about to sprout.
  In a plan at 100%, one such twig means that the game can't be won.
- **Planting a friend's link can lose a long game for good.** With My Skyline at day 18, I opened a
  link to another row and pressed Plant. The planner said nothing of the game that it would replace.
  After a look at First Shade, Undo was disabled, and the old plan and game were gone.
- **Two tabs that save at once lose one save without a word,** even in different groves. With a lure
  moved in each at the same instant, one move was lost in 10 tries of 10. At 15 ms apart, none was.
- **One bad record costs every grove and record.** A record edited to 0 days started everything
  again, with the notice. I found no way for play to write one.
