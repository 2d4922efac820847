# Screen Rack Register

A register of a print shop's screens, which shows which to wash out for tomorrow while spoiling the
fewest reusable sets. It's a web page with no server, and keeps its data in the browser. It's written
in Stet, whose pages are experimental, and has only been tried in Chromium.

    stet run --watch    # serves it at http://127.0.0.1:8080, and needs Node 22.15 or later
    stet test           # the page's tests need Chromium
    stet prove
    stet release        # writes the site to site/dist

## Using it

1. List tomorrow's jobs with **Add job**, and enter how many more screens of each mesh you need.
2. Tick screens in the Wash column, or click them in the picture of the rack. The side panel shows
   each set that this breaks, with its companions. **Mark for me** makes the marks for you.
3. **Confirm reclaim** makes the marked screens clean, and gives a pull sheet to print. The last ten
   sheets are kept.
4. Press **Burn** on a job when its new screens are made, and **Printed** when it's done.

Double-click a cell or start typing to edit it. The arrows, copy and paste work as in a spreadsheet,
and Ctrl+Z undoes. Space ticks a screen in the Wash column, and never starts an edit. Delete clears a
cell. A row's menu holds its set for a reorder, renames the set, or removes the screen. The page starts
with a made-up rack, and the menu at the top right empties it, backs it up or restores it.

A row that you type or paste in stays in the list, with the cursor on it, even if the search or a
filter no longer finds it. It goes once you move to another row, or change the search or a filter.
Enter moves to the row that was next, which stays in the same way if your edit has hidden it. If an
edit takes its row into a folded group, the group opens. Marking a row doesn't keep it.

The register always has room for five rows. If the jobs and the needs push it down, scroll to it.

| Standing | Meaning |
|-|-|
| Complete set | Washing it would break a set that can be printed today. |
| Companion | Your marks break its set anyway, so it costs nothing more. Its row is yellow. |
| Stray | Its set has lost a screen, or has a torn one, that hasn't been replaced. So it costs nothing. |
| Held | Its set is promised for a reorder. It's striped in the picture. |
| Tomorrow | Its design is on the list of jobs, and isn't held. It's purple in the picture. |
| Torn | It never counts, and can't be marked. |
| Clean | It has no design, and counts toward the need as it is. |

A design is struck through in red if its set is broken, or your marks break it, unless it's held.

### Names

Designs and inks match whatever their case and extra spaces. ‘ ’ and ' are the same, and so are
“ ” and ". Wherever this file speaks of a name's case, that takes in its quotes too.

An older version of the page told those quotes apart. When its rack is opened:

- Two sets that differ only so stay two, and a job for either lists both. A name that you type on
  another screen joins the set that's spelled just so, or else the first. To tell them apart, rename one.
- Two jobs that differ only so become the first of them, with the lines of both.
- An ink that's spelled in two ways takes one spelling.
- A screen that now counts as listed loses its mark.

### Tomorrow's jobs

A job has a design and one or more lines, each an ink and a mesh. An ink may be blank or repeated.
A design is listed once, and jobs stay in the order
added. Naming a design that's in the rack offers a line for each of its sound screens, and for each ink
that only its torn ones have. The form says how many lines the job lacks of the set's size.

A line is **on the rack** if a sound screen has its design, ink and mesh. Any other is **to burn**: it
adds one to its mesh's need, on top of the number that you typed, and is given a sound screen of that
mesh that's clean or marked, if there's one left. Drops beside the slot mean that it's still only
marked. A screen serves one line at most. Lines choose in list order, taking Good before Worn and then
rack order. A pull sheet keeps which job and ink each of its screens was for.

A listed design's screens lose their marks and can't be marked, even if its set is broken. You can still
edit or remove them, unless they're held. Listing and holding are separate.

**Burn** writes a job's design and inks on the screens given to its lines to burn, as if you'd typed
them. It changes nothing if a line has no screen, or one that's still only marked. **Printed** dates
the lines' screens today and takes the job off the list, and is refused while a line is to burn. Each
of these, and each change to the list, is one step of Undo. A backup leaves the jobs out, and after a
switch they're judged on the new rack.

### Writing new jobs

When you type or paste a design onto a clean screen, its Last use becomes today, unless the same
paste gives it a new date. A blank date, or the one that it had, isn't new. You can edit the date
afterwards. Typing one design over another leaves the date alone.

A marked screen that gets another design loses its mark, and one Undo brings back both. A name that
differs only in case or extra spaces isn't another design.

A paste can give a clean screen its design and its ink together. A screen that's left with no design
takes no ink. A paste is judged as a whole, so it can swap two screens' designs or slots.

The page can't always tell a slip from a loss, so it goes by the ink. If a screen's Ink is blank when
you clear its design or type another over it, it leaves no gap of its own: its set is judged as if it
had never joined, and still lacks any other screen that it has lost. A screen that has an ink leaves
a gap. So does one that's washed, removed or torn, with or without an ink, until it's replaced.

To put right a slip on a screen that has an ink, use Undo, or clear its ink before its design. If a
set already shows a gap that isn't real, choose **Hold or release its set…** in the menu of one of
its rows, and correct **Screens in a full set**.

### Renaming a set

**Rename its set…** in a row's menu gives every screen of the set a new name, including torn ones and
any that a filter hides. Extra spaces are dropped, and the case is as you typed it. Typing in a Design
cell still changes just that screen.

It's still the same set. It keeps its size, its gaps and its hold, and a torn screen that was replaced
stays replaced. If it's on tomorrow's list, its job takes the new name too. Its screens lose their
marks, unless only the case changed. The old name is then free, and old pull sheets keep it. All of
this is one step of Undo.

A name is refused if it's blank, or if another set has it, whatever its case and extra spaces. A listed
set can't take another job's name either. A refusal changes nothing, and nor does cancelling, or saving
the name as it is.

### Replacing a torn screen

A torn screen that has an ink needs a sound one with that ink. If it has no ink, any sound screen that
joins its set later replaces it, whatever that one's ink. Screens that the set already had don't. So
**without inks, the page can call a set complete when the wrong screen was burned.**

One new screen makes up for one loss at most. Once a torn screen is replaced, clearing its ink or its
design, or removing it, leaves no gap. If you give it an ink, it needs that ink.

A screen counts as later if the same paste tears the other, but not if they join the set together. One
that joins while it's torn counts once it's mended. In a rack that an older version of the page saved,
the screens that were there already don't count as later. To close such a gap, remove the torn screen
and correct the set's size.

## The rules, and how they're checked

The rules are in site/src/rules, with their longer proofs in its proofs/ folder. The state is in
shop.stet and journal.stet, and the views are in site/src/views.

The proofs say what each rule answers, if it finishes. These things are only tested, for every rule:

- That the page passes on what you typed, calls the right rule, shows its answer or its reason for
  refusing, and never panics. The exceptions are the proofs on when a hold ends and on switching racks,
  which cover every handler. They're in app.stet, and rest on Stet's experimental model of a page.
- Which names count as the same, and how a name is spelled once it's saved: its case, its quotes, and
  dropping its extra spaces.
- That the register's rows can be reached, that what you type goes to the cursor's screen, and what the
  line under the register says.
- Undo and Redo, saving and reloading, and two tabs at once.
- Which day is today.

| Rule | Proved | Only tested |
|-|-|-|
| A held set can't lose a screen | No mark, reclaim, edit, rename or removal takes a screen out of it, and a held screen is never marked. It can still be recorded as torn. A screen that isn't held can be removed. A refused edit to a block of cells changes none of them. | Holding and releasing a set from its card. |
| A hold ends only when you release that set, use Undo or Redo, or switch racks | No step that's recorded for Undo ends a hold, other than a switch or that set's release. A renamed set is held under its new name. Only a set's card can ask for a release. | That the card asks only when you press Release, and for its own set. That nothing but Undo and Redo saves the rack without recording a step, and that they only run when you ask. |
| Switching racks asks first | A switch only follows a yes. | What the question says. |
| A torn screen never counts | A mesh's shortfall is its typed need plus its lines to burn, less its sound screens that are clean or marked, and never below 0. Each mesh that's needed or in the rack is listed once. | The total, and the order of the meshes. |
| Sets and shortfalls are judged on the whole rack | Both count every screen in the rack. | That filters change neither. |
| A set is complete, broken or spoiled | It can be printed just if each torn screen has been replaced, and it has as many sound screens as its size. Unless it's held or listed, it's broken if it can't be printed, and spoiled if it can but has a mark. Each row's standing, the strays and the spoiled sets follow from that. | Recording which screens joined after a tear, and working out the size of a set that has torn screens. Both are compared with a model that tries every way to match the screens. That one new screen makes up for one loss at most, and that clearing a replaced screen leaves no gap. |
| A set remembers its size | When a screen is washed, removed or torn, or loses its design other than by a slip, its set remembers the size that it had, until its last screen goes. A size that you enter replaces the remembered one, but can't make a set smaller than the screens that it has. Neither changes another set's size. No edit or paste makes a set remember more than the size that it had. | The size when one paste both corrects a slip and takes a screen from the same set. That a loss never makes a set larger, and that the order of a paste's rows doesn't matter. |
| You're warned of what you'll break | The spoiled sets, which the pull sheet names, are just those that can be printed before the reclaim and not after it. | |
| A corrected slip leaves no gap | Correcting a slip never raises a remembered size. No edit or paste lowers an entered size, unless slips were for a while the set's only screens. | The rule itself: that the slip leaves no gap, and closes no real one. A rack that had slips is compared with one that never did, over generated work. |
| A change does nothing else | Adding, editing or removing a screen changes no other screen, and no hold. Marking changes only marks. An edited row takes the cells that were typed and keeps the others, apart from the rules below on dates and inks. It keeps its mark just if it keeps its design and can still be washed. | That the grid sends each row's edit once, which the proofs on edited cells rely on. |
| A reclaim washes only what was marked | No change to the rack leaves a mark on a screen that it has given another design. | |
| A design that's written on a clean screen is dated today | Typing or pasting it dates the screen today, unless that edit gives a new date. Any other edit leaves the date that was entered, or else the one that was there. So a design that's typed over another keeps the old date. | |
| A pasted job keeps its inks | An edited screen has the ink that it was given, or none if it's left with no design. | The grid's count of changed cells. |
| The pull sheet is in rack order | A new sheet has exactly the marked screens, by bay and then number. Those become clean, and no other screen changes. It has the next number, and the nine before it are kept. | Its sums, and its printing. |
| One undo reverses an entire reclaim | The copy that's kept for Undo after a reload is exactly the rack and the pull sheets from before the reclaim. Any later change drops it. | The undo itself. |
| The suggested marks cover the shortfall | Each mesh gets just as many marks as it's short, or else all that can be washed. | That there always is a plan. That the sets have enough screens to search is checked on every call. |
| The suggested marks break the fewest sets | Only the search: given what's short and what each set offers, it finds the fewest sets that cover it, unless it reports that it was cut short. | Working out those figures, using the free screens first, the count of broken sets, saying when the search was cut short, and sparing the newest sets. Plans are compared with every combination, on small generated racks. Even a search that's cut short never takes a set where one older set would do. |
| No reclaim washes a listed design | A listed design's screen is never marked, and a reclaim leaves it as it was. Changing the list takes off just those marks, and changes no hold. No mark, edit, hold, release or reclaim changes the list, and a switch keeps it. | That a backup leaves the jobs out. |
| The list has each design once | A job is refused just if its design is blank or already listed, it has no lines, or a mesh can't be read. A new one goes last, and an edited one keeps its place. | Reading a mesh, and that the job has the design and inks that you typed. The lines that are offered, and how many are missing. That no ink is all spaces is checked on every call. |
| Each line has its slot | A line is on the rack just if the earlier lines have left a sound screen with its design, ink and mesh. It takes the best screen that's left for it, and no screen serves two lines. A new pull sheet has the job and ink of just the lines that had a marked screen. | |
| Burn writes only on sound, clean screens of the right mesh | It gives each of the job's lines to burn its own screen, with that design and ink and today's date, and changes no other screen. It's refused, and changes nothing, just if there's no such line, or one has no screen or a marked one. | That the sets are then judged as if you'd typed them. |
| Printed dates a job's screens | It dates just its lines' screens and takes just that job off. It's refused, and changes nothing, just if a line is to burn or the job has gone. | |
| Every job can be burned, in any order, where it was shown | When nothing is short, every line has a screen. A reclaim leaves each line its slot. A burn puts all of its job on the rack, and leaves the other jobs' lines their slots. | Those steps run together, in random orders and with Printed between them. |
| A rename takes the whole set, and no other screen | All of the set's screens get one name, and lose their marks if it's another design. Nothing else changes on any screen. It's refused just if the set has gone, or the new name is blank or another set's, or the set is listed and the name is another job's. A refusal changes nothing, and nor does saving the name as it is. | That pull sheets keep their names. |
| A renamed set is the same set | No set changes its size, or whether it can be printed. The set keeps its hold and its note, and the record of its losses and its torn screens. No screen, size or hold is left under the old name. Its job takes the name, and the list is otherwise as it was. A listed screen stays listed, unless an old rack has two sets whose names differ only in case or spaces. | Which of two such sets the job goes with. That each line that was on the rack keeps its screen. |
| An old rack opens whole | Once its fields are read, a rack opens just if it has one screen to each id and slot, and no mark on a held, torn or clean one. It keeps its holds, its sizes and its screens, but for a listed one's mark and an ink's spelling. Its jobs open if they did when quotes were told apart, and each line is under a job of its design. | Reading the fields. The order of the lines when two jobs become one. That editing their rows keeps two sets of one name apart. |
| A slot has one screen | No two screens ever share a slot. | Reading a slot's name. That a paste is only refused for a slot if it would leave two screens there. |

A saved rack or a backup is checked as it's read. It's refused if two screens share a slot, or if a
screen that's held, torn or clean has a mark, or if a job couldn't have been added. A listed screen just
loses its mark. Its designs are taken as they're spelled.

## What the brief left open

- A set is the screens with one design's name, ignoring case and extra spaces. It remembers its size
  when it loses a screen, and burning the design on another screen makes that up. Torn screens with
  one ink count once. The size can be corrected where the set is held. A design that comes back after
  its last screen has gone starts as a new set.
- Correcting a slip doesn't lower a size that you entered, unless slips were for a while the set's only
  screens. Then the set had run out, and the size is forgotten. No slip lowers a size that was entered
  in an older version of the page. A screen that was torn while it had no design isn't a loss to a set
  that it's then typed into, so only its ink decides whether it leaves a gap.
- A held screen can be recorded as torn, since that's a fact and not a choice. It stays in its set,
  whose rows then say that it's short. Holding a set takes its marks off.
- Switching to an empty rack, the sample or a backup replaces the whole rack, holds included. It asks
  first, and can be undone.
- Of plans that break equally few sets, the page prefers to spare those printed most recently, and a
  set with no date counts as the oldest. Its search is limited, and a rack of a hundred screens can
  reach that limit. If it hasn't ruled out breaking fewer sets, it says "the best plan found". If it
  only ran out while choosing among equally few, it gives no warning, though changing several sets at
  once might spare a newer one.
- A torn screen with no ink is offered as a line with a blank ink, unless a sound one has no ink either,
  or a later screen has replaced it. Torn screens with one ink give the mesh of the first in the rack.
- A new job's lines follow its name until you change them. After that, and in a job that's being edited,
  **Use the rack's lines** brings them in.
- A listed design whose set is broken is still struck through. Two lines of one job that have the same
  ink and mesh may swap slots once it's burned, since they choose again.
- A held or listed set can be renamed, and its hold and its job go with it, so that it still can't be
  washed. A set can take the name of a job that has no screens yet, and is then that job's. That's
  refused if the set has a job already, since a design is listed once. If an old rack has two sets whose
  names differ only in case or spaces, a job that's spelled as one of them goes only with that one.
- Undo goes back 200 steps, and doesn't cover the needs. After a reload, or a change in another tab,
  it can only take back a reclaim that was the last change.
- Slots run from A01 to Z99, meshes from 10 to 600, and needs up to 999.

## Limits

- A replacement that's entered before its tear, or whose ink is then changed, leaves a gap. Enter the
  tear first, or else remove the torn screen and correct **Screens in a full set**.
- A screen with no ink that's cleared and retyped can pass for a replacement. Use Undo to bring its
  design back, or give the torn screen its ink.
- A design that's typed over another keeps the old date, and Last use can be in the future. Either can
  mislead Mark for me, so correct the date in its cell.
- Editing a job's name doesn't rename its screens. **Rename its set…** renames both. A job's form also
  overwrites another tab's edit, so edit a job in one tab at a time.
- Too small a size is put back without a message. A set can't be smaller than the screens that it has,
  so remove the spare ones first.
- A very long name with no spaces can overrun a pull sheet. Put spaces in it before the reclaim.
- If an old rack's two jobs have become one, renaming one of its two sets leaves just one of them
  listed. Add a job for the other.
- A name that's typed in a Design cell starts a new set, which has none of the old one's history. There,
  only a complete set of one that isn't held can change its case. A rename can't merge two sets.
- A backup and a switch cover only the rack, so an emptied rack still has the old pull sheets, needs
  and jobs.
- A mesh that the rack lacks only gets a field for a need while it's needed.
- An older version of the page drops the jobs, and what each pulled screen was for, when it saves.
- A browser that crashes may lose the last minute of saves.

## Stet's parts

It uses the look, extra/data_table and its grid, extra/undo, icons, uploads, and the dialog, toasts,
menus, tooltips, shortcuts and combobox widgets. It leaves out extra/panes, since the side panel has
one width, and moves under the register on a small screen.
