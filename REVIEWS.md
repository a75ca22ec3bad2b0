# Reviews

## 2027-01-08, at dca62bc

Rows and columns count from 1. In a grid, # is shaded, . is clear, ? is a flag and _ is unmarked.

### Bugs

**1. One tap can mark or rub out several squares, if it closes a note while the page is scrolled to its foot.**

- Input: on a touch screen of 390 by 800, open a fresh order 18 and press Hint. Swipe to the foot of the page, where the grid's last row still shows. Tap (6,2), and let the finger move sideways by one pixel before it lifts.
- Right answer: only (6,2) is shaded, since the player touched one square and made no drag. That's what happens with no note open, or with a perfectly still finger.
- What it did: the page jumped by 156 pixels, and (3,2), (4,2), (5,2) and (6,2) were all shaded and saved. Three of those were off the screen when the finger landed.
- It rubs out right marks too. On order 18, mark `?..?.# #?.?.? ?...?? ####.# ?##.?? ###?.?` and check. Swipe to the foot, and tap the one wrong square, (6,2), in the same way. The right marks at (4,2) and (5,2) go with it. Undo brings them back, if the player notices.
- It does the same in pencil, after the note that refuses a sheet. It was also seen on orders 1, 6 and 12, at 412 by 915, 768 by 1024 and 820 by 1180, and with a mouse in windows of 800 by 900 and 1024 by 700.

**2. A tab that's behind can start a job over, and so rub out work that it never showed.** This is minor, since the player does say yes to rubbing the job out.

- Input: open a mended order 6 in two tabs, and have the second miss the first's changes, as a frozen tab would (I blocked its storage events). In the first, start over and mark `?##. ?.##`. In the second, which still shows the old receipt, press "Start over" and "Rub it all out".
- Right answer: the second tab shows the new marks, and they stay. README.md says "If a tab has missed another's change to its job, its next press only brings it up to date", and Hint in that tab does just that.
- What it did: the eight new marks were erased. With no events blocked, a question that's left open in the second tab while the first starts over and makes marks has the same effect.

### For the owner to decide

README.md allows each of these. I saw each one, and it could hurt a player.

- A walk-in that has kept sheets and pencil but no marks gets no link on the shelves. On `?job=apprentice-12345`, trace, keep an answer and press "All jobs". The work is still saved, but only the job's address leads back to it.
- One press of T, or of "Lift", throws away all the pencil with no question and no Undo. T is close to the F key that's used on the grid.
- "Rule it out" can make a wrong mark. On a fresh order 6, trace, pencil (1,2), (4,1) and (4,2) shaded, and rule it out. It marks (1,2) clear, though every answer shades it and it has no part in the red clue.
- If the saved text is cut short, every job starts afresh, and the page doesn't say why. The old text goes to "repair-shop.unread", which README.md doesn't mention. One unreadable job starts afresh by itself, and gets its lost stars back.
- Wipe followed by a reload loses the marks for good.

### What I tried

I drove the built page in Chromium with mouse, touch and key events, and compared it with a solver and a model that I wrote apart from the project. I didn't try another browser, a real phone or a screen reader. These found nothing else:

- About 7,800 random steps on 87 jobs, at 1280 and 390 pixels wide: marks, drags, pencil, Undo and Redo, hints, ruling out, keeping sheets, putting them back and reloading.
- The listed answers of all 18 orders and four walk-ins, and 3,023 repairs on them, with each verdict's words, survivors and counts.
- Pressing the survey's buttons twice, shortcuts while the help is open, Back while "Start over" is asking, and two tabs on one job.
- Storage that's full or blocked, 3,000 saved jobs, odd addresses, and 458 master walk-ins, of which the slowest opened in under two seconds.

## 2027-01-08, second review, at fa91ce4

The code is the same as in the review above, so its two bugs still stand. Squares and grids are written in the same way.

### Bugs

**1. Opening a job with a double click or a double tap changes a saved mark, and can cost a star.**

- Input: on a touch screen of 390 by 800, mark order 1 `###. .... ##.. ??.?`, which is right, and press "All jobs". At the top of the shop, double-tap the middle of "Open job 1", with 150 ms between the taps. Press "Check my marks".
- Right answer: the job opens with the marks that were saved, and the check passes. The player only pressed a link, and README.md says "Saved marks come back as they were".
- What it did: the flag at (4,1) became shaded, and was saved. The check said "1 square that you settled can go either way", and the star for "Marks right first time" was lost. The grid has only just appeared, so the change is easy to miss. Undo mends it, if the player notices before the check.
- It rubs out marks too, and with a mouse. In a window of 1280 by 800, mark order 2 `.#?# .#?. #### .###`, and press "All jobs". Scroll its card to the middle of the window, and double-click the middle of the card. The mark at (3,2) is gone. Gaps of 60, 100, 150 and 250 ms all did this. On a fresh job it shades a square.
- Cards did it at 1920 by 1080, 1366 by 650, 820 by 1180 and 360 by 640 too. So can other buttons, when the grid arrives under the second press. "Rub it all out" left a shaded square on order 6 at 820 by 1180. At 390 by 800, "Trace" at the foot of order 18 pencilled a supposition that the player never chose.

**2. On a wide phone that's held sideways, pressing a sheet can leave the grid's last row cut off.** This is minor.

- Input: on a touch screen of 915 by 332, mark order 18 `?..?.# #?.?.? ?...?? ####.# ?##.?? #?#?.?`, keep six answers, and lift. Scroll to the foot of the page, and tap sheet 1.
- Right answer: "On a phone, the whole grid is in view afterwards", as the ticket says. The grid is 287 pixels high, and it does come into view with three sheets, or at 667 by 331 with eight.
- What it did: the grid ran from 63 to 350, so 18 of the last row's 48 pixels were off the screen. It's the same at 932 by 330.

### For the owner to decide

I saw each of these. No rule forbids them, but they could hurt a player.

- A hint that stays open keeps its old numbers. On a fresh order 18, press Hint, and shade (2,1) as it advises. It goes on saying that the Block "still needs 2", though it now needs 1.
- A browser that's killed loses recent work, as README.md warns. I made 30 marks in 30 seconds and killed it, and 5 came back.
- At 915 by 332, the pens and "Trace" only come into view near the foot of the page, where the grid's top two rows are off the screen.
- With the browser's text at twice its size, the page is up to 540 pixels wide on a screen of 390, and half of the Shade pen is past the left edge.

### What I tried

I drove the released page in Chromium, and didn't try another browser, a real phone or a screen reader. These found nothing else:

- All 270,000 walk-ins that the shop can hand out, in a native build of the rules. Each was set in under four seconds, and has its grade's number of answers and repairs. Hints alone finish each survey and always give a reason, and only master boards need a supposition. My own solver agreed on how many answers and repairs 900 of them have.
- Mending all 18 orders by keys alone, and then finding the rest of their 75 repairs by hints, which ended on 54 of 54 stars. The light table's films, letters and small sheets matched my solver's answers on each order.
- Drags that leave the grid, come back on its far side or end outside it. Also two mouse buttons, two fingers, a stylus, a long press, quick taps, Undo during a drag, a held Enter, and shortcuts after the focused button has gone.
- Double presses on most of the links and buttons that change the screen, and putting a sheet back on screens from 320 by 568 to 1024 by 600. Dark mode matched light mode exactly on six screens, and the survey can be read in forced colors.
- Serving the site from other folders, a slow script, a missing worker, Back while a walk-in is being set, returning to a cached page after another tab's change, storage that's cleared during a job, and work saved before there was tracing paper.
