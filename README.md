# Screen Rack Register

A register of a print shop's screens, which shows which to wash out for tomorrow while spoiling the
fewest reusable sets. It's a web page with no server, and keeps its data in the browser. It's written
in Stet, whose pages are experimental, and has only been tried in Chromium.

    stet run --watch    # serves it at http://127.0.0.1:8080, and needs Node 22.15 or later
    stet test           # the page's tests need Chromium
    stet prove
    stet release        # writes the site to site/dist

## Using it

1. Enter how many screens of each mesh you need.
2. Tick screens in the Wash column, or click them in the picture of the rack. The side panel shows
   each set that this breaks, with its companions. **Mark for me** makes the marks for you.
3. **Confirm reclaim** makes the marked screens clean, and gives a pull sheet to print. The last ten
   sheets are kept.

Double-click a cell or start typing to edit it. The arrows, copy and paste work as in a spreadsheet,
and Ctrl+Z undoes. A row's menu holds its set for a reorder, or removes the screen. The page starts
with a made-up rack, and the menu at the top right empties it, backs it up or restores it.

| Standing | Meaning |
|-|-|
| Complete set | Washing it would break a set that can be printed today. |
| Companion | Your marks break its set anyway, so it costs nothing more. Its row is yellow. |
| Stray | Its set has already lost a screen, or has a torn one, so it costs nothing. |
| Held | Its set is promised for a reorder. It's striped in the picture. |
| Torn | It never counts, and can't be marked. |
| Clean | It has no design, and counts toward the need as it is. |

A design is struck through in red if its set is broken, or your marks break it, unless it's held.

### Writing new jobs

When you type or paste a design onto a clean screen, its Last use becomes today, unless the same
paste gives it a new date. A blank date, or the one that it had, isn't new. You can edit the date
afterwards. Typing one design over another leaves the date alone.

A paste can give a clean screen its design and its ink together. A screen that's left with no design
takes no ink.

The page can't always tell a slip from a loss, so it goes by the ink. If a screen's Ink is blank when
you clear its design or type another over it, it leaves no gap of its own: its set is judged as if it
had never joined, and still lacks any other screen that it has lost. A screen that has an ink leaves
a gap. So does one that's washed, removed or torn, with or without an ink.

To put right a slip on a screen that has an ink, use Undo, or clear its ink before its design. If a
set already shows a gap that isn't real, choose **Hold or release its set…** in the menu of one of
its rows, and correct **Screens in a full set**.

## The rules, and how they're checked

The rules are in site/src/rules, the state in shop.stet and journal.stet, and the views in
site/src/views. The proofs are about the rules. That the page calls them, and draws their answers, is
only tested.

| Rule | Proved | Only tested |
|-|-|-|
| A held set can't lose a screen | No mark, reclaim, edit or removal takes a screen from it, and a held screen is never marked. A screen that isn't held can be removed. | A refused edit to a block of cells changes none of them. |
| A torn screen never counts | A mesh's shortfall is its need less the screens that aren't torn and are clean or marked, or else 0. | Which meshes are listed, and the total. |
| Sets and shortfalls are judged on the whole rack | A mesh's shortfall counts every screen in the rack. | Filters change neither. The sets that the page says you'll break are those that the reclaim breaks. |
| A corrected slip leaves no gap | Nothing. | A rack that had slips is compared with one that never did, over generated work. Every other loss leaves a gap. |
| A new job never inherits the old design's date | Editing a design onto a clean screen dates it today, unless that edit gives a new date. Any other edit leaves the date that was entered, or else the one that was there. | That the edited screen is what's saved, which day is today, and that one Undo brings the old dates back. |
| A pasted job keeps its inks | Nothing. | Every mix of design and ink, and the count of changed cells. |
| The pull sheet is in rack order | A new sheet has exactly the marked screens, by bay and then number. Those become clean, and no other screen changes. | Its sums, and its printing. |
| One undo reverses an entire reclaim | A reclaim keeps an exact copy of the rack from before it, which is what Undo uses after a reload. | Undo and Redo themselves, and two tabs at once. |
| The suggested marks break the fewest sets | Nothing. | It's compared with trying every combination, on small generated racks. |
| A slot has one screen | No two screens ever share a slot. | Reading a slot's name. |

## What the brief left open

- A set is the screens with one design's name, ignoring case and extra spaces. It remembers its size
  when it loses a screen, and burning the design on another screen makes that up. To replace a torn
  screen, the new one needs the same ink. The size can be corrected where the set is held.
- Correcting a slip never lowers a size that you entered, or one that an older version of the page
  saved. A screen that was torn while it had no design isn't a loss to a set that it's then typed
  into, so only its ink decides whether it leaves a gap.
- A held screen can be recorded as torn, since that's a fact and not a choice. It stays in its set,
  whose rows then say that it's short. Holding a set takes its marks off.
- Switching to an empty rack, the sample or a backup replaces everything, holds included. It asks
  first, and can be undone.
- Of plans that break equally few sets, the page prefers to spare those printed most recently. Its
  search is limited, and a rack of a few hundred screens can reach that limit. It then says "the best
  plan found", and a better one may exist.
- Undo goes back 200 steps, and doesn't cover the needs. After a reload, or a change in another tab,
  it can only take back a reclaim that was the last change.
- Slots run from A01 to Z99, meshes from 10 to 600, and needs up to 999.

## Stet's parts

It uses the look, extra/data_table and its grid, extra/undo, icons, uploads, and the dialog, toasts,
menus, tooltips, shortcuts and combobox widgets. It leaves out extra/panes, since the side panel has
one width, and moves under the register on a small screen.
