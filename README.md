# The Puzzle Repair Shop

A web page of small shading puzzles that a careless setter left with several answers. Each clue counts the shaded squares in its row, column, corner, cross, block or diagonals.

1. **Survey it.** Shade or clear every square that's forced, and flag those that can go either way.
2. **Hold it to the light.** Once the marks are right, the answers appear as overlaid transparencies.
3. **Mend it.** Take a blank clue from the tray, place it, and give it a number that leaves one answer.

There are eighteen orders in three grades, and walk-ins that are set on the spot. A master walk-in can take a few seconds to set. Each job has an address that can be shared. Hints explain the next deduction, work is saved in the browser, and "How to play" has the keys.

It's written in Stet, whose pages are experimental. It has only been tried in Chromium.

    stet run --watch    # serves it, and needs Node 22.15 or later
    stet prove
    stet test           # some tests need Chromium
    stet release        # writes the site to site/dist, which works from any folder

## The rules that it keeps

### Proved

The claims are in site/src/rules. "Answer" means any shading of the grid that meets the clues, and not just one that the search happened to find.

- Every board has two to eight answers. Its list has each of them once, and nothing else.
- Every board has a repair that's in its tray and fits its grid, and its list of those repairs misses none.
- A clue is accepted exactly when it leaves one answer. If it's refused, either the verdict names two different answers that survive it, or none survives.
- A square counts as forced exactly when all the answers agree on it, and a check passes exactly when every mark is right.
- Saved work gets a job past the survey only if its marks are right, and keeps only the repairs that hold.
- Trying another repair never takes away a repair or a star, and a hint never takes away a star that's been earned.

The proofs are about calls that return. They share the code's definition of which squares a clue counts.

### Only tested

- That definition, for each kind of clue.
- That a puzzle which keeps those rules isn't turned away, so that all the orders open, and that the setter finishes a walk-in.
- That hints are true, and lead to every forced square by one clue, two clues or a supposition of at most three steps. Only master boards need suppositions.
- That no repair is counted twice.
- All that the page draws and says, its handlers, and saving. The stars and stamps on the shelves trust what's saved.

## Decided here

- The transparencies wait until the whole survey is right. A failed check says how many marks are wrong, and a hint says where.
- A tray has three blanks, and some may be no use. The new clue may stand where one is printed already.
- A job has three stars: for a first check that passes, a first repair that holds, and no hints. An unfinished grid isn't checked. Once a job is mended, misses and hints are free.
- A drag only changes squares that are like the one where it began.
- The page looks the same in light and dark mode.

## The code

| In site/src | What it has |
|-|-|
| rules/ | Clues, the solver, boards, verdicts, hints, the setter and the orders, with no vars or views |
| drawing/ | The SVG: grids, badges and transparencies |
| bench/ | The two stages of a job |
| shop.stet, shop_window.stet | The first screen |
| ledger.stet | Saved work, whose layout is recorded in saved/ |

A walk-in is saved as its seed, so a change to the setter changes people's boards. A test in rules/jobs.tests watches for that.

It uses Stet's look, icons, dialog, shortcuts and extra/undo. It leaves out these parts:

- extra/sortable, since a blank is dropped on a spot in a drawing, and not into a list.
- Toasts, since a hint or a verdict has to stay beside the board while it's studied.
- Tooltips, since a clue explains itself by outlining its squares, which a tooltip would cover.
- Tabs, since several sheets can be picked at once.
- widgets/list_keys, since the arrows move in two directions on a grid.
