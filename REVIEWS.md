# Reviews

## 2027-01-09, at 54c816f

I read the code and its claims, and drove the built site in Chromium. Four bugs follow, and none
puts a mark at the wrong height or loses a gift.

These held up:

- About 2,700 random designs, with holes, curves, goals from 1 to a billion, heights from 10 cm to
  30 m and both kinds of step. None panicked. The board, guide, template and show had the right
  amounts, and the bands added up. On the larger straight-sided ones, every mark was within 0.25% of
  an area that I worked out separately.
- Odd amounts, lengths and titles. Files that were cut short, doubled, nested, opened twice or at
  the edge of the least amount, and Undo after each that opened.
- 3,000 gifts and starting over. A second window that was frozen, or left and come back to. A held
  Enter on "Take back" and on a milestone's ×. Printing while a notice shows.

### Bugs, worst first

1. **A point that sticks out sideways makes the guide's width wrong, and the template cuts it off.**
   - Input: a four-pointed star, 200 cm tall, with sharp corners at (500, 0), (550, 450),
     (1000, 500), (550, 550), (500, 1000), (450, 550), (0, 500) and (450, 450).
   - Right: it's as wide as it's tall, so the width is 200.0 cm, and all four tips are on sheets.
     README.md lets only "under a row" go past the printed pieces, which is 2 mm here.
   - Seen: the width is 198.2 cm. Sheet 5A ends the left tip bluntly, 9 mm short, with no warning.
   - A thinner point is worse. Take a box from (300, 100) to (700, 900), 200 cm tall, with whiskers
     at (300, 495), (0, 500), (300, 505) and (700, 495), (1000, 500), (700, 505). It's 250 cm wide,
     and the guide says 235.0 cm. The drawing runs off its grid and into the ruler's numbers. The
     template drops 7.5 cm of the left whisker and none of the right, so the tracing is lopsided.
2. **A double click on a milestone's × removes two milestones.**
   - Input: on a first visit, double-click the × beside "A new playroom".
   - Right: only that one goes, as a double click on "Take back" takes back one gift.
   - Seen: "Two family suites" goes too, with no notice. One Undo brings back only that one, and a
     reload ends Undo. "Delete point" also acts twice: with Mirror on, a part of 10 points kept 6.
3. **Ctrl+Z just after entering a goal seems to undo it, but loses "A mark every…".**
   - Input: the ticket's case 5, a goal of $120,000 with a mark every $5,000. Type "240,000", with
     its comma, over the goal. Press Enter, Ctrl+Z and then Tab.
   - Right: README.md says that Ctrl+Z undoes a change, and that one Undo brings back both the goal
     and the amount.
   - Seen: after Ctrl+Z the field says 120,000 while the gauge still goes to $240,000. Tab then sets
     $120,000 with 24 even steps. The marks look as they did, but the amount is gone, and Undo now
     goes to $240,000. If the goal was typed as "240000" or "240k", Ctrl+Z there does nothing.
4. **On a zoomed board, a small loop becomes a circle seven times as wide.**
   - Input: in a window of 1366 by 768, zoom all the way in, choose "Cut a hole", and draw a loop
     30 pixels across, as for an eye's pupil.
   - Right: a hole of about that size, as a loop of 50 pixels gives. The hint says that it's a click
     that makes a round hole.
   - Seen: the loop is dropped, and a round hole 224 pixels across is cut.

### For the owner to decide

README.md names the first five as gaps. I tried each.

- When two windows change different settings at once, one change is lost without a notice. That
  happened 8 times of 8 at the same moment, once at 5 ms apart, and never at 20 ms.
- A shape that's drawn very small is enlarged with its error, and without a warning. A triangle 20
  units wide and 4 tall, at 200 cm, is given a width of 875 cm for 1,000, and its half-way line is at
  60.0 cm for 58.6.
- The worst design is slower than README.md's 5 and 20 seconds. With 40 zigzags of 120 points, each
  edge running from the top of the board to the bottom, opening the file froze the page for 25 s,
  and going on to the template for 94 s. Nobody is likely to draw that.
- A band whose middle is in a gap has no number on its paint. With two bars, one above the other,
  and 3 steps, band 2 is on both bars and numbered on neither.
- On a zoomed board, the focus can be on a point that's far out of sight.
- A setting that's misspelled in a hand-edited file gets its default, without a notice. A file with
  `"Goal": 260000` opens with a goal of $100,000.
- Only the latest gift can be taken back, and there's no list of gifts. To mend an earlier one, each
  later gift has to be taken back and entered again, while the projector shows the total fall.
