# The Puzzle Repair Shop

A web page of small shading puzzles that a careless setter left with several answers. Each clue counts the shaded squares in its row, column, corner, cross, block or diagonals.

1. **Survey it.** Shade or clear every square that's forced, and flag those that can go either way.
2. **Hold it to the light.** Once the marks are right, the answers appear as overlaid transparencies.
3. **Mend it.** Take a blank clue from the tray, place it, and give it a number that leaves one answer.

There are eighteen orders in three grades, and walk-ins that are set on the spot. A master walk-in can take a few seconds to set. Each job has an address that can be shared. Hints explain the next deduction, tracing paper is there for trying a supposition or collecting answers, work is saved in the browser, and "How to play" has the keys.

It's written in Stet, whose pages are experimental. It has only been tried in Chromium.

    stet run --watch    # serves it, and needs Node 22.15 or later
    stet prove
    stet test           # some tests need Chromium
    stet release        # writes the site to site/dist, which works from any folder

## The rules that it keeps

### Proved

The claims are in site/src/rules, drawing/seating.stet, app.stet and ledger.stet. "Answer" means any shading of the grid that meets the clues, and not just one that the search happened to find.

**Boards**

- Each kind of clue counts the squares that it should, is met only by its exact number, and may stand just where it should. A board's printed clues fit its grid.
- Every board has two to eight answers. Its list has each of them once, and nothing else.
- Every board has a repair that's in its tray and fits its grid. Its list of those has each of them once.
- Any puzzle that keeps these rules is accepted as a board.

**The survey**

- A square counts as forced exactly when all the answers agree on it.
- With the paper lifted, a check passes exactly when every mark is right.
- A failed check counts each kind of wrong mark exactly, and a full grid never fails with nothing to report.
- A hint is true of the marks that it was asked about. A wrong mark comes first, and is rightly described. A square that a hint colors is forced that way, and the rest are called unforced only if they are.
- A deduction's reason is true too: its clues, their numbers, and each step of a supposition, which has at most three.
- There's a hint until every mark is right. Following it changes some mark, and only from wrong to blank or from blank to right.

**Tracing paper**

- Pencil only goes on a square that has no color, and is never a flag. Squares stay in the order that they were pencilled, and the first is the supposition.
- Laying, pencilling or lifting the paper changes nothing else in the job. While it's down, the survey can't pass, no check or hint costs a star, and only ruling out or starting over can change a mark.
- Ruling out is allowed exactly when a clue is red that the marks alone don't break, and then no answer has all the colors that are showing. It lifts the paper, marks the supposition with the other color, and changes nothing else. That mark can be wrong, if the player guessed at other squares.
- A hint's supposition can be traced if its square has no color. The clue that can't be met is then red, and the supposition is the opposite of what the hint advises.
- An answer can be kept exactly when the paper is down, every square has a color and every clue is met. It becomes the last sheet, unless it's a repeat. Only starting over takes a sheet away, and nothing renumbers one.
- A square gets the sign that it goes both ways exactly when two kept answers differ there, and such a square is never forced. Flagging what differs flags those squares and changes no other.
- A kept sheet can be put back exactly when no mark has the other color, and such a mark is always a wrong one. Marks and pencil together then make that answer in every square. The pencil is in reading order, unless the paper showed that answer already, and then it stays as it was.
- Putting a sheet back changes nothing but the paper: no star, no mark and no sheet. A refusal leaves the paper as it was too.
- A sheet counts as being on the paper exactly when the marks and the pencil make its answer. When the page says so, and for how long, is only tested.
- Whether a player can rule out or keep an answer, and where the signs go, depend only on the printed clues and what they've drawn.

**The repair**

- The clue that a player builds is from the tray and fits the grid. Any such blank and place can be chosen.
- A clue is accepted exactly when it leaves one answer. If it leaves more, the verdict names the first two, which are different. If it leaves none, the verdict says so.
- When none is left, the numbers that explain why are just the answers' own counts of those squares, in order and once each.
- A hint always leads toward a repair, and toward one that the player hasn't found if any is left.

**Room on the light table**

- On any board, each letter's disc is given a place inside its own square, clear of the other sheets' letters and of the room that's given to any clue.
- Two clues on one spot are given room that doesn't overlap, and the player's is no smaller. This is proved for two of the same kind. For different kinds, such as a Bishop on a Cross, it's only tested.

**Saved work and stars**

These rules are about saved work that can be read. A job that can't be read starts afresh, and so does every job if the saved text is cut short.

- A saved job opens past the survey exactly when it had passed and its marks are right.
- A saved repair is kept exactly when it's in the tray, fits the grid and leaves one answer, and is kept once. So the receipt's count is full exactly when every repair has been found.
- Saved marks come back as they were. But work for another size of grid loses its marks, pencil and repairs.
- A saved answer is kept exactly when it meets every clue, and is kept once. Answers and pencil that a player could have saved come back as they were, and in order. No pencil is loaded off the grid, on a color or twice on a square.
- A failed check, a failed repair and a hint each cost their own star and no other, and the last two are free once the job is mended. Loading saved work never gives back a lost star.
- Only starting over can take away a finished survey, a repair or an earned star, or give back a lost star. It needs a yes in a dialog.
- A job counts as begun exactly when it has a mark, pencil or a kept answer, and the list of unfinished walk-ins has just those that are begun and not mended. Reading a walk-in's grade and number from its name, and putting its link on the right shelf, are only tested.
- Saving a job's work, or starting it over, changes no other job's.
- A mark, pencil, a check, a hint or a repair is only saved if this tab had read the job's newest work.
- Starting over only rubs a job out if its newest work matches a copy that the tab hands in. It's only tested that this copy is the work that was showing when the tab asked, and that a yes then does rub it out.

### Where the proofs stop

- They cover what the game works out, and not the page around it. It's only tested that a tap or a key reaches the right rule, job and square, and that the page shows the result. That includes charging for each hint and miss, and a tab showing the work that it has read.
- Solving a board, finding a hint for a survey, judging a clue and fitting saved work are proved to end, and the last two never to panic. The other claims are about calls that return. The setter tries random boards until one suits, and isn't proved to end.
- The claims about room take each badge's size as given. That the drawing keeps to that room, and that the letters are drawn last, is only tested. Chromium measures every place for every blank on three orders, at 390 pixels wide.
- The rules about all that a player can do, such as "only starting over", rely on Stet's experimental model of a page. They cover what `ledger.change` records, and not its trip through the browser's storage.
- Whether a walk-in is listed as unfinished trusts what's saved, since its board is only set on the bench.

### Only tested

- That the setter finishes a walk-in, and that each board suits its grade.
- That a deduction can be found for every forced square, and that only master boards need suppositions. This is tried on all the orders and 36 walk-ins, from empty, partly right and muddled grids.
- That a clue fades or turns red whenever it should.
- How long a hint stays on the page.
- That the outlines, frames and dots are on just the squares that a clue counts, which clue is outlined, and that looking at one changes nothing else.
- That the page shows the paper's buttons and signs just when the rules above allow, and that its words and small sheets give no answer away.
- That a traced hint has no pencil but its supposition and its steps.
- That pressing a sheet puts that sheet back and does no more than the rules below say, by mouse, touch and keys, and the words of a refusal. What a screen reader is told is tested as text, and not with a real one.
- That a tap or a drag changes only squares that were pressed or dragged over. Chromium tries random strokes by finger and by mouse, while a hint closes or the page is scrolled.
- That the second half of a double press is ignored just when it should be. Chromium presses each kind of control twice, in six scenes on four screens.
- Undo and Redo, on marks, on pencil and on a sheet that's put back, and that a drag ends when the paper is laid or lifted.
- That the grid and the paper's buttons fit a screen of 390 by 800 together. Chromium measures this on order 18 and a walk-in, and on order 18 after a sheet is tapped.
- That a sheet brings every square into view on a short screen, or else its refusal. Chromium measures each size of grid, at three widths and five heights.
- All that the page draws and says, the rest of what its handlers do, saving, and reading a damaged ledger. No page test reaches the hint that gives no reason, since no known job needs it.

## Decided here

- The transparencies wait until the whole survey is right. A failed check says how many marks are wrong, and a hint says where.
- If no deduction is left but a forced square is, the hint gives that square's color with no reason.
- A tray has three blanks, and some may be no use. The new clue may stand where one is printed already.
- A job has three stars: for a first check that passes, a first repair that holds, and no hints. An unfinished grid isn't checked. Once a job is mended, misses and hints are free. Only starting over gives back a lost star.
- A job is begun if it has a mark, any pencil or a kept answer, and bare paper doesn't count. Until it's mended, an order's card then says "Begun", and a walk-in has a link on its shelf. So Wipe only takes a walk-in off when none of those is left.
- A saved job that can't be read starts afresh, stars and all, and the others are kept. The old text stays in the browser's storage, under "repair-shop.replaced".
- If a tab has missed another's change to its job, its next press only brings it up to date. "Start over" still asks, and then it's the yes that does so.
- A yes to starting over rubs out nothing if the job's work differs from what the tab showed when it asked, and the tab then shows the newer work. A change to another job is no obstacle.
- A drag only changes squares that are like the one where it began. It goes by where the squares stood at the press, however the page moves meanwhile. A press that slides by less than a tenth of a square is a tap, and changes just its own square.
- For half a second after a press brings a grid up or moves it, another press at the same spot does nothing to that grid. The same spot is within 20 pixels, the light table is a grid too, and closing a dialog brings up the grid behind it. A button that's now at that spot, such as Wipe or Hint, ignores the press too, unless a key or another spot was pressed in between. Keys, and presses elsewhere, work at once.
- The page looks the same in light and dark mode.
- Work is kept in the browser's local storage, which is enough. If two tabs save within a few milliseconds, one change can be lost, and a browser that's killed can lose its last minute.
- Wipe doesn't ask first, since Undo is beside it. It can only be undone until the player reloads or leaves the job, or another tab changes that job.
- If an order's board changes, its stamp stays only if the saved marks and repair are still right. Otherwise the job has to be done again. Work for another size of grid is dropped.

**Seeing what a clue counts**

- Pointing at a printed clue outlines its squares, and so does N, whether or not a hint is open. So does pointing at, tapping or focusing a clue's picture in a hint's words. The latest of these wins, and its outline is blue.
- Meanwhile the hint's own outlines give way, and its words, rings and clue colors stay. They come back when the pointer or the focus leaves, when N has gone past the last clue, or on a tap elsewhere in the words. A new hint always opens with its own outlines.
- Looking at a clue in those ways never changes a mark, closes the hint or costs a star. A tap on one of the grid's squares still marks it, and if the hint outlasts that mark, its outlines are back once the finger lifts.
- The squares shown for a clue are exactly those that it counts. The player's clue puts a red frame inside each on the light table, and a red dot on the small sheets. In the survey a clue has one outline and a wash, but a Bishop frames its squares one by one.
- No clue or outline hides a sheet's letter, on any board, wherever the player's clue is placed or previewed. The letters stand along the top and bottom of a square, in reading order, and are drawn over everything else. A sheet by itself has none.
- The player's clue is red and glows. On a printed clue's spot the two shrink and stand side by side, so that both shapes and both numbers can be read.

**Tracing paper**

- "Trace" or T lays paper over the survey's grid. Shaded and clear marks show through and can't be changed. Any other square, flagged or not, can be pencilled shaded or clear. "Lift", or T again, throws the pencil away, without asking and for good.
- Pencil is never a mark. Whatever is traced, "Lift" leaves the marks and the stars as they were, and the marks' Undo and Redo too.
- The square that has been pencilled longest is the supposition. Changing a square's color keeps its turn, rubbing it out loses it, and Undo gives it back.
- Clues fade and turn red by marks and pencil together. Undo, Redo and Wipe work on the pencil alone. Flagging, checking and new hints wait until the paper is lifted, and their buttons go meanwhile. If the Flag pen was in hand, the Shade pen stands in for it.
- Laying the paper by hand closes an open hint. Laying or lifting it ends a drag.
- To a drag on the paper, a flagged square is like an unmarked one. A drag that begins on a shaded or clear mark does nothing.
- "Rule it out" is offered just while a clue is red that the marks alone don't break. It lifts the paper and marks the supposition with the other color, right or wrong, as one step to undo. Undo doesn't bring the paper back.
- A hint that makes a supposition has "Trace it", unless its ringed square has since been given a color. That lays the paper with the supposition and the hint's steps on it, which isn't a step to undo. The words stay until the pencil changes or is lifted, a sheet is pressed or the page is reloaded, and meanwhile "Rule it out" stands in them in place of "Mark it for me".
- "Keep this answer" is offered just while the paper is down, every square has a color and every clue is met. Kept answers are numbered from 1 in the order that they were kept, and a repeat is only named. They stay until the job is started over, and the light table's small sheets show which they were.
- Every kept answer meets every clue and is kept once, even if saved work was edited. A square has the sign that it goes both ways just where two of them differ. With the paper lifted, "Flag what differs" flags just those squares, as one step to undo.
- The paper gives nothing away. Without a hint, what it shows and offers follows from the printed numbers and what the player has drawn.
- Tracing is free. The paper, its pencil and the kept answers are saved with the job, by the same rules for two tabs as marks are. Saved pencil is dropped if it's off the grid, on a shaded or clear mark, or on a square that's pencilled already. An order's card draws the marks alone.

**Putting a sheet back**

- During the survey, pressing a kept sheet lays the paper if it's lifted, and pencils that answer in reading order on every square that has no color, in place of any other pencil. It's ordinary pencil from then on. An open hint closes, and the whole grid comes into view, on any screen that's tall enough for its squares and however many sheets there are.
- That's one step to undo if the paper was down, and none if it was lifted. If the paper already shows that answer, the pencil and its Undo and Redo stay as they are.
- The page then says which sheet is on the paper, to a screen reader too, until the pencil changes, the paper is lifted or the page is reloaded, and that sheet is gold meanwhile. Undo and Redo don't bring the words back. Whenever it says so, the grid shows exactly that answer, in every square.
- Putting a sheet back costs no star, changes no mark, and never adds, drops or renumbers a sheet.
- A sheet isn't put back if a shaded or clear mark has the other color, since pencil can't cover a mark and the grid wouldn't show that answer. The paper, the pencil and the marks stay as they were, and a note in place of any hint says where the sheet and the marks differ. It names three squares at most, and counts the rest. On a screen that's too short for both, that note is shown and not the whole grid.

## The code

| In site/src | What it has |
|-|-|
| rules/ | Clues, the solver, boards, verdicts, hints, tracing paper, kept answers, the setter and the orders, with no vars or views |
| rules/reasons.stet, rules/proofs/ | What a hint's reason has to mean, and the lemmas behind the deductions |
| drawing/ | The SVG: grids, badges, pencil and transparencies, and the room that each gets on the light table |
| bench/ | The two stages of a job |
| shop.stet, shop_window.stet | The first screen |
| double_press.stet | The half second in which a spot takes no second press |
| ledger.stet | Saved work, whose layout is recorded in saved/ |

A walk-in is saved as its seed, so a change to the setter changes people's boards. A test in rules/jobs.tests watches for that.

It uses Stet's look, icons, dialog, shortcuts and extra/undo. It leaves out these parts:

- extra/sortable, since a blank is dropped on a spot in a drawing, and not into a list.
- Toasts, since a hint or a verdict has to stay beside the board while it's studied.
- Tooltips, since a clue explains itself by outlining its squares, which a tooltip would cover.
- Tabs, since several sheets can be picked at once.
- widgets/list_keys, since the arrows move in two directions on a grid.
