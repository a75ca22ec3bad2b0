# Reviews

## 2027-01-08, at dca62bc

Rows and columns count from 1. In a grid, # is shaded, . is clear, ? is a flag and _ is unmarked.

### Bugs

**1. One tap can mark or rub out several squares, if it closes a note while the page is scrolled to its foot.**

- Input: on a touch screen of 390 by 800, open a fresh order 18 and press Hint. Swipe to the foot of the page, where the grid's last row still shows. Tap (6,2), and let the finger move sideways by one pixel before it lifts.
- Right answer: only (6,2) is shaded, since the player touched one square and made no drag. That's what happens with no note open, or with a perfectly still finger.
- What it did: the page jumped by 156 pixels, and (3,2), (4,2), (5,2) and (6,2) were all shaded and saved. Three of those were off the screen when the finger landed.
- It rubs out right marks too. On order 18, mark `?..?.# #?.?.? ?...?? ####.# ?##.?? ###?.?` and check. Swipe to the foot, and tap the one wrong square, (6,2), in the same way. The right marks at (4,2) and (5,2) go with it. Undo brings them back, if the player notices.
- It does the same in pencil, after the note that refuses a sheet. It was also seen on orders 1, 6 and 12, at 412 by 915, 768 by 1024 and 820 by 1180, and with a mouse in windows of 800 by 900 and 1024 by 700.

**2. A tab that's behind can start a job over, and so rub out work that it never showed.** This is minor, since the player does say yes to rubbing the job out.

- Input: open a mended order 6 in two tabs, and have the second miss the first's changes, as a frozen tab would (I blocked its storage events). In the first, start over and mark `?##. ?.##`. In the second, which still shows the old receipt, press "Start over" and "Rub it all out".
- Right answer: the second tab shows the new marks, and they stay. README.md says "If a tab has missed another's change to its job, its next press only brings it up to date", and Hint in that tab does just that.
- What it did: the eight new marks were erased. With no events blocked, a question that's left open in the second tab while the first starts over and makes marks has the same effect.

### For the owner to decide

README.md allows each of these. I saw each one, and it could hurt a player.

- A walk-in that has kept sheets and pencil but no marks gets no link on the shelves. On `?job=apprentice-12345`, trace, keep an answer and press "All jobs". The work is still saved, but only the job's address leads back to it.
- One press of T, or of "Lift", throws away all the pencil with no question and no Undo. T is close to the F key that's used on the grid.
- "Rule it out" can make a wrong mark. On a fresh order 6, trace, pencil (1,2), (4,1) and (4,2) shaded, and rule it out. It marks (1,2) clear, though every answer shades it and it has no part in the red clue.
- If the saved text is cut short, every job starts afresh, and the page doesn't say why. The old text goes to "repair-shop.unread", which README.md doesn't mention. One unreadable job starts afresh by itself, and gets its lost stars back.
- Wipe followed by a reload loses the marks for good.

### What I tried

I drove the built page in Chromium with mouse, touch and key events, and compared it with a solver and a model that I wrote apart from the project. I didn't try another browser, a real phone or a screen reader. These found nothing else:

- About 7,800 random steps on 87 jobs, at 1280 and 390 pixels wide: marks, drags, pencil, Undo and Redo, hints, ruling out, keeping sheets, putting them back and reloading.
- The listed answers of all 18 orders and four walk-ins, and 3,023 repairs on them, with each verdict's words, survivors and counts.
- Pressing the survey's buttons twice, shortcuts while the help is open, Back while "Start over" is asking, and two tabs on one job.
- Storage that's full or blocked, 3,000 saved jobs, odd addresses, and 458 master walk-ins, of which the slowest opened in under two seconds.
