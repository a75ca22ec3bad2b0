# The Puzzle Repair Shop

This is a web page for people who like logic puzzles. A careless setter has left each of its small shading puzzles with several answers, and your job is to mend it. Each clue counts the shaded squares in its row, column, corner, cross, block or diagonals.

First you survey the puzzle. You shade or clear every square that's forced, and flag those that can go either way. The answers then appear as transparencies on a light table. Last, you add one clue that leaves a single answer standing.

There are eighteen orders in three grades, and walk-ins that are set on the spot. Each job has an address that can be shared. Hints explain the next deduction, tracing paper lets you try things out, and your work is saved in the browser. "How to play" lists the keys.

## Running it

The shop is written in Stet, whose pages are experimental. You need `stet` and Node 22.15 or later.

    stet run --watch    # serves the page at http://127.0.0.1:8080
    stet prove          # proves the claims, in about two minutes
    stet test           # runs the tests
    stet release        # writes the site to site/dist, which works from any folder

The tests need Chromium, on the PATH or named by CHROME_PATH, and take about ten minutes on four cores. One file is much quicker, as in `stet test site/src/bench/tracing.tests`.

## One order, from first mark to receipt

Press "Open job 1" to get The Parish Newsletter. Here (2,3) means row 2, column 3. In a grid, # is shaded, . is clear and ? is a flag. A click shades a square, and a right-click clears it.

1. Row 2's clue is 0, so clear all four of its squares.
2. The round 2 counts the four squares that it touches. Two of them are clear, so shade (1,2) and (1,3).
3. The cross on (1,3) counts its own square and those beside it. It now has its 2, so clear (1,4). Row 1 needs 3, so shade (1,1).
4. Column 3 has its 1, so clear (3,3) and (4,3). That leaves one square for the round 1, so shade (3,2).
5. The cross on (3,3) now has its 1, so clear (3,4). Row 3 needs 2, so shade (3,1).
6. Row 4 needs one of its three unmarked squares, and nothing says which. Press "Flag the rest", and then "Check my marks". The three answers appear.

```
Your marks      A        B        C
   ###.        ###.     ###.     ###.
   ....        ....     ....     ....
   ##..        ##..     ##..     ##..
   ??.?        ...#     .#..     #...
```

7. Only A shades anything in column 4. Take the Column blank from the tray, place it over column 4, give it the number 1, and press "Test the repair".

The receipt is stamped "Mended" and has all three stars. It says "Of 3 answers, only A agrees with your column clue 1 at column 4." A test in site/src/app.tests plays these steps.

## What's proved, and what's only tested

What the game works out is proved for every board: its answers, which squares are forced, that a hint is true, whether a repair holds, and what saved work may become. An answer means any shading that meets the clues, and not just one that the search happened to find.

The page around that is only tested. This covers all that it draws and says, and that a tap or a key reaches the right rule, job and square, which includes charging for each hint and miss. What a screen reader is told is tested as text.

The proofs have three more limits.

- They're about calls that return. Solving a board, finding a survey's hint, judging a clue and fitting saved work to its board are also proved to end, and the last two never to panic.
- The rules about all that a player can do, such as "only starting over", rely on Stet's experimental model of a page. They cover what `ledger.change` records, and not its trip through the browser's storage.
- The rules about room on the light table take each badge's size as given.

## The rules

A tag covers the sentences before it, back to the previous tag or the start of its line. **[proved]** means that a claim says so, and **[tested]** means that only tests do. The few sentences with no tag have only been checked by eye.

### Boards

- Each kind of clue counts the squares that it should, is met only by its exact number, and may stand just where it should. A board's printed clues fit its grid. **[proved]**
- Every board has two to eight answers, and at least one repair that's in its tray and fits its grid. It lists each answer and each repair once, and nothing else. Any puzzle that keeps these rules is accepted as a board. **[proved]**
- The setter tries random boards until one suits its grade, and does find one. A tray has three blanks, though some may be no use. **[tested]**

### The survey

- A square is forced exactly when all the answers agree on it. With the paper lifted, a check passes exactly when every mark is right. A failed check counts each kind of wrong mark exactly, and a full grid never fails with nothing to report. **[proved]** It doesn't say where they are, and the transparencies wait until a check passes. **[tested]**
- A clue fades when it's met and turns red when it's broken, by marks and pencil together. **[tested]**
- Wipe doesn't ask first, since Undo is beside it. Undo goes back only as far as a reload, leaving the job, or another tab's change to that job. **[tested]**

### Hints

- There's a hint until every mark is right. Following it changes some mark, and only from wrong to blank or from blank to right. **[proved]**
- A hint is true of the marks that it was asked about. A wrong mark comes first, and is rightly described. A square that a hint colors is forced that way, and the rest are called unforced only if they are. A deduction's reason is true too: its clues, their numbers, and each step of a supposition, which has at most three. **[proved]**
- Every forced square has a deduction, and only master boards need suppositions. That's tried on all the orders and 36 walk-ins. Failing a deduction, a hint gives the square's color with no reason, but no known job needs that, so no page test reaches it. **[tested]**
- A hint stays open while the player is marking its own squares. **[tested]**

### Taps and drags

- A tap or a drag changes only squares that were pressed or dragged over, and a drag only those that are like the one where it began. It goes by where the squares stood at the press, however the page moves. A press that slides by less than a tenth of a square is a tap. **[tested]**
- On the paper, a flagged square is like an unmarked one, and a drag from a shaded or clear mark does nothing. Laying or lifting the paper ends a drag. **[tested]**
- For half a second after a press brings a grid up or moves it, another press within 20 pixels does nothing to that grid. The light table is a grid too, and closing a dialog brings up the grid behind it. A button that's now at that point also ignores the press, unless a key or another point was pressed in between. Keys, and presses elsewhere, work at once. **[tested]**

### Seeing what a clue counts

- Pointing at a printed clue outlines just the squares that it counts, and so does the N key. So does pointing at, tapping or focusing a clue's picture in a hint. The latest of these wins, and its outline is blue. It's one outline and a wash, but a Bishop frames its squares one by one. **[tested]**
- Meanwhile a hint's own outlines give way, and its words, rings and colors stay. The outlines come back when the pointer or the focus leaves, when N has passed the last clue, on a tap elsewhere in the words, or when a finger lifts from marking a square. A new hint opens with its own outlines. Looking never changes a mark, closes a hint or costs a star. **[tested]**

### Tracing paper

- "Trace" or T lays paper over the grid, and closes any hint. "Lift", or T again, throws the pencil away, without asking and for good. **[tested]** Laying, pencilling or lifting the paper changes nothing else in the job. **[proved]**
- Pencil goes only on a square that has no color, flagged or not, and is never a flag. The square that has been pencilled longest is the supposition. Changing a square's color keeps its turn, and rubbing it out loses it. **[proved]**
- While the paper is down, the survey can't pass, no check or hint costs a star, and only ruling out or starting over can change a mark. **[proved]** The buttons for flagging, checking and hints go, and the Shade pen stands in for the Flag pen. Undo, Redo and Wipe work on the pencil alone, and Undo gives a square its turn back. The marks' own steps wait under the paper. **[tested]**
- Ruling out is allowed exactly when a clue is red that the marks alone don't break, and then no answer has all the colors that are showing. It lifts the paper, marks the supposition with the other color, and changes nothing else. **[proved]** That mark can be wrong, if the player guessed at other squares. It's one step to undo, and Undo doesn't bring the paper back. **[tested]**
- A hint's supposition can be traced if its square has no color. The clue that can't be met is then red, and the supposition is the opposite of what the hint advises. **[proved]** "Trace it" pencils just the supposition and its steps, which isn't a step to undo. The hint then offers "Rule it out" in place of "Mark it for me", and stays until the pencil changes or is lifted, a kept answer is pressed or the page is reloaded. **[tested]**
- Whether a player can rule out or keep an answer, and which squares are shown to go both ways, depend only on the printed clues and what they've drawn. **[proved]** The page offers those things just then, and its words and pictures give no answer away. **[tested]**

### Kept answers

The page calls these sheets, and numbers them from 1.

- An answer can be kept exactly when the paper is down, every square has a color and every clue is met. It goes last, unless it's a repeat. Only starting over takes one away, and nothing renumbers one. **[proved]** The page names a repeat, and the light table shows which answers were kept. **[tested]**
- A square is shown to go both ways exactly when two kept answers differ there, and such a square is never forced. "Flag what differs" flags those squares and changes no other. **[proved]** It needs the paper lifted, and is one step to undo. **[tested]**
- A kept answer can be put back exactly when no mark has the other color, and such a mark is always wrong. That lays the paper, and marks and pencil then make the answer in every square. The new pencil is in reading order and replaces any other, unless the paper showed that answer already, and then the pencil stays as it was. Nothing but the paper changes, and a refusal changes nothing. **[proved]**
- Pressing a kept answer puts it back as ordinary pencil, and closes any hint. It's one step to undo if the paper was down and the pencil changed, and otherwise none. A refusal names up to three squares that differ, and counts the rest. **[tested]**
- A kept answer is on the paper exactly when the marks and the pencil make it. **[proved]** Once it's put back, the page says so, to a screen reader too, and draws it in gold. That lasts until the pencil changes, the paper is lifted or the page is reloaded, and Undo and Redo don't bring it back. **[tested]**

### The repair

- The player's clue is from the tray and fits the grid. Any such blank and place can be chosen, even where a clue is printed. **[proved]**
- A clue is accepted exactly when it leaves one answer. If it leaves more, the verdict names the first two, which differ. If it leaves none, the verdict says so, and gives the answers' own counts of those squares, in order and once each. **[proved]**
- A hint leads toward a repair, and toward one that the player hasn't found if any is left. **[proved]**
- The player's clue puts a frame in just the squares that it counts, and a dot on those of each answer's thumbnail. **[tested]** The clue, its frames and its dots are red, and the clue glows.
- Each answer's letter is given a place inside its square, clear of the other letters and of the room that's given to any clue. Two clues of one kind on one spot are given room that doesn't overlap, and the player's is no smaller. **[proved]** The drawing keeps to that room, and any two clues on one spot shrink and stand side by side, so that both can be read. The letters stand along a square's top and bottom in reading order, and are drawn last. **[tested]** A transparency by itself has no letters.

### Stars and shelves

- A job has three stars. A failed check, a failed repair and a hint each cost their own star and no other, and the last two are free once the job is mended. **[proved]** An unfinished grid isn't checked, and so costs nothing. **[tested]**
- Only starting over can take away a finished survey, a repair or an earned star, or give back a lost star. It needs a yes in a dialog. **[proved]**
- A job is begun exactly when it has a mark, pencil or a kept answer. The list of unfinished walk-ins has just those that are saved as begun and not mended. **[proved]** Until a begun job is mended, an order's card says "Begun", and a walk-in has a link on its shelf, by the grade and number that are read from its name. A card draws the marks alone. **[tested]**

### Saved work

- Every change is saved at once in the browser's local storage, under "repair-shop". **[tested]** Saving one job, or starting it over, changes no other. **[proved]**
- A mark, pencil, a check, a hint or a repair is only saved if this tab had read the job's newest work. **[proved]** Otherwise the press only brings the tab up to date. **[tested]**
- Starting over rubs a job out only if its newest work matches a copy that the tab hands in. **[proved]** That copy is the work that was showing when the tab asked. If it matches, a yes rubs the job out, whatever has happened to other jobs. Otherwise the tab shows the newer work. **[tested]**

Saved work may have been edited or damaged, or be for a board that has since changed. What comes back depends on how much of it can be read.

- If a job can be read, its marks come back as they were, and so do pencil and kept answers that a player could have saved, in order. It never gets a lost star back. It opens past the survey exactly when it had passed and its marks are right. A repair stays exactly when it's in the tray, fits the grid and leaves one answer, and a kept answer exactly when it meets every clue. Each stays once, so the receipt's count is full exactly when every repair has been found. No pencil is loaded past the last square, on a color or twice on a square. But work for another size of grid loses its marks, pencil and repairs. **[proved]**
- If a job can't be read, as when its pencil is on square -1, it starts afresh, stars and all, and the other jobs are kept. At the next save, the old text is copied to "repair-shop.replaced". **[tested]**
- If the whole text can't be read, as when it's cut short, every job starts afresh. At the next save, the old text is copied to "repair-shop.unread". **[tested]**

### Small screens

- On a screen of 390 by 800, the grid and the paper's buttons are in view together. **[tested]**
- Pressing a kept answer brings the whole grid into view on any screen that's tall enough for its squares, however many answers are kept. If it's refused on a screen that's too short for both, the refusal is shown instead. **[tested]**

## Limits that a player could meet

- The page has only been tried in Chromium, and never on a real phone or with a real screen reader. It looks the same in light and dark mode.
- A master walk-in can take a few seconds to set.
- A hint that stays open keeps its old numbers. It may say that a clue "still needs 2" after one of those has been shaded.
- On a phone that's held sideways, the pens and "Trace" only come into view once the grid's top rows have scrolled off.
- With the browser's text at twice its size, the page is wider than a phone, and part of the Shade pen is past the left edge.
- The page doesn't say why a job with damaged saved work has started afresh.
- If two tabs save within a few milliseconds, one change can be lost. A browser that's killed can lose its last minute.

## The code

The code is in site/src. A file's styles and tests are beside it, under the same name.

| Where | What it has |
|-|-|
| app.stet | The page, and the claims about all that a player can do |
| shop.stet, shop_window.stet | The first screen |
| rules/ | Clues, the solver, boards, verdicts, tracing paper, kept answers, the setter and the orders, with their claims and with no vars or views |
| rules/work.stet, rules/work/ | What a player has done on one job, with a part for each subject |
| rules/hints.stet, rules/hints/ | Choosing a hint, and tracing one |
| rules/reasons.stet, each specs.stet, rules/proofs/ | What the claims mean, and the lemmas behind them |
| ledger.stet | Saved work, whose layout is recorded in the project's saved/ |
| drawing/ | The SVG: where things are, their paths, and the room that each gets on the light table |
| bench/survey_bench.stet, survey_state.stet, history.stet | The survey's screen, all that changes its work, and its Undo |
| bench/marking_pad.stet, stroke.stet, footing.stet | The grid that's marked, a drag on it, and where the pointer is in the drawing |
| bench/repair_bench.stet | The repair's screen |
| bench/mat.stet, mat.css | Fitting the grid to a short screen |
| double_press.stet, grid_watch.stet | Ignoring the second half of a double press |
| landmarks.stet | The ids of elements that other files measure or scroll to |
| player.tests, hand.tests, rules/samples.tests | What the tests share |
| bench/tracing.tests, start_over.tests, grid_in_view.tests | Page tests of a subject that spans several files |

The page says "sheet" for both a *kept answer* and a *transparency*, so the code uses that word for neither, and tracing paper is always the *paper*. A *position* in a list counts from 0. A *spot* is where a clue stands, and a *screen point* is where a press lands.

A walk-in is saved as its seed, so a change to the setter changes people's boards. A test in rules/jobs.tests watches for that.

The shop uses Stet's look, icons, dialog, shortcuts and extra/undo. It leaves out these parts:

- It doesn't use extra/sortable, since a blank is dropped on a spot in a drawing, and not into a list.
- It has no toasts, since a hint or a verdict has to stay beside the board while it's studied.
- It has no tooltips, since one would cover the squares that a clue outlines.
- It has no tabs, since several transparencies can be picked at once.
- It doesn't use widgets/list_keys, since the arrows move in two directions on a grid.
