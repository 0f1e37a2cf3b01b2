# Reviews

The findings that are marked "Fixed" are mended. The rest are still open.

## 2027-01-09, at 54c816f

I read the code and its claims, and drove the built site in Chromium. Four bugs follow, and none
puts a mark at the wrong height or loses a gift.

These held up:

- About 2,700 random designs, with holes, curves, goals from 1 to a billion, heights from 10 cm to
  30 m and both kinds of step. None panicked. The board, guide, template and show had the right
  amounts, and the bands added up. On the larger straight-sided ones, every mark was within 0.25% of
  an area that I worked out separately.
- Odd amounts, lengths and titles. Files that were cut short, doubled, nested, opened twice or at
  the edge of the least amount, and Undo after each that opened.
- 3,000 gifts and starting over. A second window that was frozen, or left and come back to. A held
  Enter on "Take back" and on a milestone's ×. Printing while a notice shows.

### Bugs, worst first

1. Fixed. **A point that sticks out sideways makes the guide's width wrong, and the template cuts it off.**
   - Input: a four-pointed star, 200 cm tall, with sharp corners at (500, 0), (550, 450),
     (1000, 500), (550, 550), (500, 1000), (450, 550), (0, 500) and (450, 450).
   - Right: it's as wide as it's tall, so the width is 200.0 cm, and all four tips are on sheets.
     README.md lets only "under a row" go past the printed pieces, which is 2 mm here.
   - Seen: the width is 198.2 cm. Sheet 5A ends the left tip bluntly, 9 mm short, with no warning.
   - A thinner point is worse. Take a box from (300, 100) to (700, 900), 200 cm tall, with whiskers
     at (300, 495), (0, 500), (300, 505) and (700, 495), (1000, 500), (700, 505). It's 250 cm wide,
     and the guide says 235.0 cm. The drawing runs off its grid and into the ruler's numbers. The
     template drops 7.5 cm of the left whisker and none of the right, so the tracing is lopsided.
2. Fixed. **A double click on a milestone's × removes two milestones.**
   - Input: on a first visit, double-click the × beside "A new playroom".
   - Right: only that one goes, as a double click on "Take back" takes back one gift.
   - Seen: "Two family suites" goes too, with no notice. One Undo brings back only that one, and a
     reload ends Undo. "Delete point" also acts twice: with Mirror on, a part of 10 points kept 6.
3. Fixed. **Ctrl+Z just after entering a goal seems to undo it, but loses "A mark every…".**
   - Input: the ticket's case 5, a goal of $120,000 with a mark every $5,000. Type "240,000", with
     its comma, over the goal. Press Enter, Ctrl+Z and then Tab.
   - Right: README.md says that Ctrl+Z undoes a change, and that one Undo brings back both the goal
     and the amount.
   - Seen: after Ctrl+Z the field says 120,000 while the gauge still goes to $240,000. Tab then sets
     $120,000 with 24 even steps. The marks look as they did, but the amount is gone, and Undo now
     goes to $240,000. If the goal was typed as "240000" or "240k", Ctrl+Z there does nothing.
4. **On a zoomed board, a small loop becomes a circle seven times as wide.**
   - Input: in a window of 1366 by 768, zoom all the way in, choose "Cut a hole", and draw a loop
     30 pixels across, as for an eye's pupil.
   - Right: a hole of about that size, as a loop of 50 pixels gives. The hint says that it's a click
     that makes a round hole.
   - Seen: the loop is dropped, and a round hole 224 pixels across is cut.

### For the owner to decide

README.md names the first five as gaps. I tried each.

- When two windows change different settings at once, one change is lost without a notice. That
  happened 8 times of 8 at the same moment, once at 5 ms apart, and never at 20 ms.
- A shape that's drawn very small is enlarged with its error, and without a warning. A triangle 20
  units wide and 4 tall, at 200 cm, is given a width of 875 cm for 1,000, and its half-way line is at
  60.0 cm for 58.6. The width has since been mended with the tips, and the line hasn't.
- The worst design is slower than README.md's 5 and 20 seconds. With 40 zigzags of 120 points, each
  edge running from the top of the board to the bottom, opening the file froze the page for 25 s,
  and going on to the template for 94 s. Nobody is likely to draw that.
- A band whose middle is in a gap has no number on its paint. With two bars, one above the other,
  and 3 steps, band 2 is on both bars and numbered on neither.
- On a zoomed board, the focus can be on a point that's far out of sight.
- A setting that's misspelled in a hand-edited file gets its default, without a notice. A file with
  `"Goal": 260000` opens with a goal of $100,000.
- Only the latest gift can be taken back, and there's no list of gifts. To mend an earlier one, each
  later gift has to be taken back and entered again, while the projector shows the total fall.

## 2027-01-09, second review, at 9448d2d

I looked where the first review didn't: the size of the printed guide, projectors, touch, high
contrast, tracing, the keyboard's focus and storage that fails. I drove the built site in Chromium,
and measured its PDFs. Six more bugs follow, and none loses a gift or a design. The code hasn't
changed since the first review, so its four still stand.

These held up:

- Closing a window just after a gift. A full disk, which gave a notice, and the gift was saved once
  there was room. A double tap on "Take back". Opening a second window, which left Undo alone.
- A goal that's typed but not entered, followed by a drag or another tab. Backspace and Ctrl+Z behind
  a dialog, and Ctrl+Z after the focused button has gone. A drag that ends off the board.
- Saving under titles with slashes or in Hebrew, and a file with a byte order mark. Tracing a PNG, a
  JPEG, a GIF and a WebP. Dark mode, and the guide's table with nine-digit amounts in francs.

### Bugs, worst first

1. Fixed. **On A4, the scale guide prints 0.8% too small.**
   - Input: on a first visit, print the scale guide to an A4 PDF at 100%. Two other designs did the
     same.
   - Right: the check bar is 50.0 mm. The page says "Print at 100%, on A4 or Letter", and "This bar
     is 5 cm long when the sheet is printed at 100%". It is on Letter, and on the template's sheets.
   - Seen: the page is shrunk, and the bar is 49.6 mm, which a ruler hardly shows. Measured off the
     paper at the stated 1:13, the 200 cm bear is 198.5 cm. The table's figures are right.
2. Fixed. **A thin point at the bottom puts the painter's heights out.** This is like the first
   review's bug 1, but README.md warns only of sideways points and of the width.
   - Input: a sign on a stake, 200 cm tall, in 4 steps. It's a box from (300, 0) to (700, 500), and a
     part with sharp corners at (498, 500), (502, 500) and (500, 1000).
   - Right: it's 80.0 cm wide, and its lines are 124.6, 149.8, 174.9 and 200.0 cm above the tip.
   - Seen: it's 81.0 cm wide, with lines at 123.7, 149.1, 174.6 and 200.0 cm. The drawing's tip is
     2.4 cm below the grid's zero, so the shape is 202.4 cm tall. A painter who copies it and measures
     "from the shape's lowest point", as told, rules every line 2.4 cm too low. The template cuts
     that much off the tip. With a stake 10 units wide, it's 1.0 cm.
3. Fixed. **On a small projector, "Present" can't show the gauge and the total together.**
   - Input: in a window of 800 by 600, enter a gift of $140,000 and press "Present".
   - Right: the audience sees the level and the total, as it does at 1024 by 768.
   - Seen: only the bear's legs are above the total, and the level is off the screen. Scrolled to the
     top, the total is off it instead. The show is stacked like this up to 896 pixels wide, which
     includes 853 by 480, the size of a 1280 by 720 projector at 150% scaling.
4. **An SVG can't be traced, and nothing says so.**
   - Input: press "Trace a picture", and choose any SVG, such as site/public/icon.svg.
   - Right: it shows on the board, since logos often come that way. Or else it's refused with "That
     file couldn't be shown as a picture", as a broken PNG is.
   - Seen: the button turns to "Stop tracing", and there's no picture and no notice. A tiny, faint
     broken-image mark is in the board's corner.
5. **In high contrast, the amounts beside the gauge can't be read.**
   - Input: emulate `forced-colors: active`, which is what Windows' contrast themes set. Open the
     live show with a light theme, and Design with a dark one.
   - Right: every label can be read, as it can in dark mode.
   - Seen: in the show, the milestones' amounts and leaders are cream on white, and all but vanish.
     On the board, they and the amounts that have been reached are dark brown on black. Five of the
     six paints are empty circles.
6. **The arrow keys don't move a point that has just been pulled out of an edge.**
   - Input: choose the heart, drag its edge from (790, 630) to (850, 700), and press an arrow key.
   - Right: the new point moves. It's shown as selected, and the hint under the board has just
     changed to "Arrow keys nudge a point".
   - Seen: nothing moves, with or without Shift or Alt, until the point is clicked. It's the same
     after "Add point" and "Make sharp".

### For the owner to decide

- A pinch on the picture doesn't zoom. It drags whatever is under the first finger, and that's
  saved, though Undo takes it back. A pinch beside the picture does zoom.
- A gentle corner that's drawn by hand is rounded, and bends its straight sides. A house drawn
  exactly through (200, 900), (200, 450), (500, 150), (800, 450) and (800, 900) comes out shaped like
  a bullet, until its eaves are made sharp.
- Gifts are only in the browser, and not in the file. Clearing the site's data during a show set the
  total back without a notice, and there's no copy to restore it from.
