# Screen Rack Register

In a print shop, every screen has an old design on it, and tomorrow's jobs need clean ones. A
design's screens are only useful together, so washing out one of them spoils the rest. This page
keeps a register of the screens, and shows which to wash out while spoiling the fewest sets.

It has no server, and keeps its data in the browser. It's written in Stet, whose pages are
experimental, and has only been tried in Chromium.

## Starting it

Run `stet run --watch`, which needs Node 22.15 or later, and open http://127.0.0.1:8080.

Your first visit has a made-up rack of 70 screens, with tomorrow's needs filled in. Try this on it:

1. Read the totals in the side panel. No screen is marked, 17 are still short, and no set is broken.
2. Press **Mark for me**. Now 17 are marked, none is short, and 3 sets are broken. The panel says
   "No plan breaks fewer sets than this."
3. Press **Confirm reclaim**. The marked screens become clean, and you get a pull sheet to take to
   the rack. It has A03, A05, A06, A10, A11, A15, B04, B07, B10, B15, B17, B18, C01, C15, C16, D02
   and D16, and ends "Sets broken: Moth & Lantern Tour, Otter Creek Camp, Rollergirls".

For your own shop, choose **Start an empty rack…** in the menu at the top right, and enter your
screens with **Add screen**. Then a day goes like this:

1. List tomorrow's jobs with **Add job**, and enter how many more screens of each mesh you need.
2. Mark screens, by ticking them in the Wash column, by clicking them in the picture of the rack, or
   with **Mark for me**. The side panel shows each set that this breaks, with its companions.
3. Confirm the reclaim, and wash the screens on the pull sheet.
4. Press **Burn** on a job when its new screens are made, and **Printed** when it's done.

## The rules

A **set** is the screens that have one design, and a screen is **sound** if it isn't torn. A set has
a **gap** if it has fewer sound screens than it takes to print it, and it's then **broken**. A
**slip** is a design that was put on a screen by mistake. A design is **listed** while it's one of
tomorrow's jobs.

A row's standing says what washing its screen would cost.

| Standing | Meaning |
|-|-|
| Complete set | Washing it would break a set that can be printed today. |
| Companion | Your marks break its set anyway, so it costs nothing more. Its row is yellow. |
| Stray | Its set already has a gap, so it costs nothing. |
| Held | Its set is promised for a reorder. It's striped in the picture. |
| Tomorrow | Its design is listed, and isn't held. It's purple in the picture. |
| Torn | It never counts, and can't be marked. |
| Clean | It has no design, and counts toward the need as it is. |

Unless it's held, a design is struck through in red if its set is broken or your marks break it.

### Editing the register

Double-click a cell or start typing to edit it. The arrows, copy and paste work as in a spreadsheet,
and Delete clears a cell. Space ticks a screen in the Wash column, and never starts an edit. A row's
menu can hold or rename its set, or remove its screen.

- Slots run from A01 to Z99, meshes from 10 to 600, and needs up to 999. A mesh that the rack lacks
  only has a field for its need while it's needed.
- Designs and inks match whatever their case, their extra spaces and the curl of their quotes.
- A paste is judged as a whole, so it can swap two screens' designs or slots, or give a clean screen
  its design and its ink together. A screen that's left with no design takes no ink.
- A design that's typed or pasted on a clean screen is dated today, unless the same paste gives it a
  new date. A blank date, or the one that it had, isn't new. A design that's typed over another
  keeps the old date. You can edit any date, even into the future, and a wrong one can mislead Mark
  for me.
- A marked screen that gets another design loses its mark.
- A row that you type or paste in stays in the register, with the cursor on it, even if the search
  or a filter no longer finds it. It goes once you move to another row, or change the search or a
  filter. Enter moves to the row that was next, which stays in the same way if your edit has hidden
  it. A row that's only marked leaves a filtered list at once. If an edit takes its row into a
  folded group, the group opens.
- The register always has room for five rows, though you may have to scroll down to it. The page's
  messages can cover a form until they fade.

### Marks, holds and pull sheets

- Of plans that break equally few sets, Mark for me prefers to spare those printed most recently,
  and a set with no date counts as the oldest. A rack of a hundred screens can reach the limit of
  its search. If it hasn't then ruled out breaking fewer sets, it says "the best plan found". If it
  was only choosing among equally few, it gives no warning, though changing several sets at once
  might spare a newer one.
- Holding a set takes its marks off, and it can't lose a screen until it's released. A held screen
  can be recorded as torn. It stays in its set, whose rows then say that it's short.
- The last ten pull sheets are kept. Each keeps the names that its screens had, and which job and
  ink each was for. A very long name with no spaces can overrun a sheet.

### Sizes, gaps and slips

A set remembers its size when one of its screens is washed, removed or torn, or loses its design.
That leaves a gap, until the design is burned on another screen. One new screen makes up for one
loss at most. A design that comes back after its last screen has gone starts as a new set.

The page can't always tell a slip from a loss, so it goes by the ink. If a screen's Ink is blank
when you clear its design or type another over it, that was a slip. Its set is judged as if the
screen had never joined, and still has any other gap. A torn screen is a loss with or without an
ink, unless it tore while it had no design. To put right a slip on a screen that has an ink, use
Undo, or clear its ink before its design.

If a set's size is wrong, choose **Hold or release its set…** in a row's menu, and correct **Screens
in a full set**. A size that's less than the screens that the set has is put back without a message.
Correcting a slip doesn't lower a size that you entered, unless slips were for a while the set's
only screens. Then the set had run out, and the size is forgotten.

### Replacing a torn screen

A torn screen that has an ink needs a sound one with that ink, even if it's given the ink later.
Torn screens with one ink count once. One that has no ink is replaced by any sound screen that joins
its set later, whatever that one's ink. So **without inks, the page can call a set complete when the
wrong screen was burned.**

- A screen counts as later if the same paste tears the other, but not if they join the set together.
  One that joins while it's torn counts once it's mended.
- Once a torn screen is replaced, clearing its ink or its design, or removing it, leaves no gap.
- A replacement that's entered before the tear, or whose ink is then changed, leaves a gap. To close
  it, remove the torn screen and correct the set's size.
- A screen with no ink that's cleared and retyped can pass for a replacement. Use Undo to bring its
  design back, or give the torn screen its ink.

### Tomorrow's jobs

A job has a design and one or more lines, each of which is an ink and a mesh. An ink may be blank or
repeated. A design is listed once, and jobs stay in the order that they were added. A listed
design's screens lose their marks and can't be marked, even if its set is broken. Listing and
holding are separate, so you can edit or remove them unless they're held.

- For a design that's in the rack, the form offers a line for each sound screen, and says how many
  lines the job lacks of the set's size. It also offers each ink that only torn screens have, with
  the mesh of the first in the rack. A blank counts as an ink, unless a later screen has replaced
  the torn one.
- A new job's lines follow its name until you change them. After that, and in a job that's being
  edited, **Use the rack's lines** brings them in.
- A line is **on the rack** if a sound screen has its design, ink and mesh. Any other is **to
  burn**. It adds one to the need that you typed for its mesh, and is given a sound screen of that
  mesh that's clean or marked, if there's one left. Drops beside the slot mean that it's still only
  marked.
- A screen serves one line at most. Lines choose in list order, taking Good before Worn and then
  rack order. Two lines of a job that have the same ink and mesh may swap slots once it's burned.
- **Burn** writes a job's design and inks on the screens of its lines to burn, as if you'd typed
  them. It changes nothing if a line has no screen, or one that's still only marked.
- **Printed** dates the lines' screens today, and takes the job off the list. It's refused while a
  line is to burn.
- Edit a job in one tab at a time, since its form overwrites another's edit.

### Renaming a set

**Rename its set…** gives every screen of a set the name as you type it, less its extra spaces. That
includes torn and hidden ones. The set keeps its size, its gaps, its replacements and its hold, and
its job takes the name too. Its screens lose their marks, unless the old and new names match. The
old name is then free.

- A name is refused if it's blank or another set's, so a rename can't merge two sets. A set can take
  the name of a job that has no screens yet, and is then that job's, unless it has a job already.
- A refusal changes nothing, and nor does cancelling, or saving the name as it is.
- Nothing else renames a set. Editing a job's name leaves its screens alone. A new name in a Design
  cell moves just that screen to a new set, which has none of the old one's history. There, only a
  complete set of one that isn't held can change its case or its quotes.

### Undo, backups and switching racks

- Undo, or Ctrl+Z, goes back 200 steps. An edit or a paste, a reclaim, a rename, Burn, Printed, a
  change to the list and a switch are each one step, along with any marks that they take off. Undo
  doesn't cover the needs. After a reload, or a change in another tab, it can only take back a
  reclaim that was the last change.
- The menu at the top right backs up the rack, or switches to a backup, an empty rack or the sample.
  A switch asks first, and replaces the whole rack, holds included. Neither a backup nor a switch
  covers the pull sheets, the needs or the jobs. The jobs are then judged on the new rack.
- A saved rack or a backup is refused if two screens share a slot, if a held, torn or clean screen
  has a mark, or if a job couldn't have been added. A listed screen just loses its mark. Designs are
  taken as they're spelled.
- A browser that crashes may lose the last minute of saves.

### Old saves

A rack that an earlier version of the page saved still opens. If that version told curly quotes from
straight ones, or one kind of space from another, it may have **namesakes**, which are two sets
whose names now count as the same.

- Namesakes stay two sets, and a job for either lists both. A name that you type on another screen
  joins the one that's spelled just so, or else the first. To tell them apart, rename one.
- Two jobs that differ only in their quotes become the first of them, with the lines of both.
- A job that's spelled as one of two namesakes goes only with that one in a rename. So just one of
  them is then listed, and the other may need a job of its own.
- An ink that's spelled in two ways takes one spelling.
- If the version didn't record which screens joined after a tear, those that are there count as
  entered before it.
- If it kept only a number for a set's size, no slip lowers that size.
- If you go back to a version from before there were jobs, it drops them when it saves, along with
  what each pulled screen was for.

## What's proved, and what's only tested

A proof covers every possible rack, and not just those that a test tries. It's proved that a reclaim
never washes a held, listed or unmarked screen, and that it breaks just the sets that it names. It's
also proved that a torn screen never counts toward a need, and that the suggested marks cover as
much of the shortfall as the rack can.

The search for the fewest sets is proved, but working out the figures that it's given is only
tested. So are the size of a set that has torn screens, the rule that a corrected slip leaves no
gap, and all of these:

- The page passes on what you typed, calls the right rule, shows its answer or its reason for
  refusing, and never panics. Only the proofs on ending a hold and on switching racks cover every
  handler, and they rest on Stet's experimental model of a page.
- The right names count as the same, and a name is saved with the right spelling.
- The register's rows can be reached, what you type goes to the cursor's screen, and the line under
  the register is true.
- Undo, Redo, saving and reloading work, even in two tabs at once, and the page knows which day it
  is.

The table says how far each proof goes. A proof says what a rule answers, if it finishes.

| Rule | Proved | Only tested |
|-|-|-|
| A held set can't lose a screen | No mark, reclaim, edit, rename or removal takes one, and a held screen is never marked. Any other can be removed. A refused edit changes no cell. | Holding and releasing from a set's card. |
| A hold ends only by its release, Undo, Redo or a switch | No other step that's recorded for Undo ends one, and only a set's card can ask for a release. | That a card asks only on Release, for its own set. That only Undo and Redo save without recording a step, and only when asked. |
| Switching racks asks first | A switch only follows a yes. | What the question says. |
| A torn screen never counts | A mesh's shortfall is its typed need plus its lines to burn, less its sound screens that are clean or marked, and never below 0. Each mesh that's needed or in the rack has one. | The total, and the meshes' order. |
| Sets and shortfalls are judged on the whole rack | Both count every screen. | That filters change neither. |
| A set is complete, broken or spoiled | It can be printed just if each torn screen is replaced and it has as many sound screens as its size. The standings, the strays and the sets that marks break follow from that. | Recording which screens joined after a tear, and the size of a set with torn screens, against a model that tries every match. That a new screen makes up for one loss at most, and that clearing a replaced one leaves no gap. |
| A set remembers its size | It does at each loss, until its last screen goes. An entered size replaces it, but is never taken as less than the screens there are. Neither changes another set, and no edit makes a set remember more than it had. | The size when one paste has both a slip and a loss in a set. That a loss never enlarges a set, and that a paste's order doesn't matter. |
| You're warned of what you'll break | The pull sheet names just the sets that can be printed before the reclaim and not after. | |
| A corrected slip leaves no gap | It never raises a remembered size, and only lowers an entered one if the set had run out. | The rule itself, and that it closes no real gap, against a rack that never had slips. |
| A change does nothing else | Adding, editing or removing a screen changes no other screen or hold, and marking changes only marks. A row changes only in its typed cells, but for the rules on dates and inks. It keeps its mark just if it keeps its design and can still be washed. | That the grid sends each row's edit once, which the proofs on cells rely on. |
| A reclaim washes only what was marked | No change leaves a mark on a screen that it gives another design. | |
| A design on a clean screen is dated today | The whole rule, and that no other edit changes a date unasked. | |
| A pasted design keeps its ink | A screen has the ink that it was given, or none if it has no design. | The grid's count of changed cells. |
| The pull sheet is in rack order | It has just the marked screens, by bay and number, and only those change. It has the next number, and the nine before it are kept. | Its sums, and its printing. |
| One Undo reverses a whole reclaim | The copy that's kept for after a reload is exactly the earlier rack and sheets. Any later change drops it. | The Undo itself. |
| The suggested marks cover the shortfall | Each mesh gets as many as it's short, or else all that can be washed. | That there always is a plan. That the sets have enough screens to search is checked on every call. |
| The suggested marks break the fewest sets | Given what's short and what each set offers, the search finds the fewest, unless it reports that it was cut short. | All the rest, against every combination on small racks. That even a short search never takes a set where one older set would do. |
| No reclaim washes a listed design | Its screens are never marked or washed. Changing the list takes off just their marks, and changes no hold. No mark, edit, hold, release, reclaim or switch changes the list. | That a backup leaves the jobs out. |
| The list has each design once | A job is refused just if its design is blank or listed, it has no lines, or a mesh can't be read. A new one goes last, and an edited one keeps its place. | Reading what's typed, the lines that are offered, and how many are missing. That no ink is all spaces is checked on every call. |
| Each line has its slot | Lines choose their screens as above, and a new pull sheet has the job and ink of just those that had a marked one. | |
| Burn writes only on sound, clean screens of the right mesh | Each line to burn gets its own screen, dated today, and no other screen changes. It's refused just as above, or if there's no such line. | That sets are then judged as if you'd typed them. |
| Printed dates a job's screens | It dates no others, and takes just that job off. It's refused, and changes nothing, just if a line is to burn or the job has gone. | |
| Every job can be burned, in any order, where it was shown | When nothing is short, every line has a screen. A reclaim moves no line. A burn puts its whole job on the rack, and moves no other job's. | Those steps together, in random orders and with Printed between them. |
| A rename takes the whole set, and no other screen | It changes only their name and marks. It's refused just as above, or if the set has gone. | That pull sheets keep their names. |
| A renamed set is the same set | No set changes its size, or whether it can be printed. Its hold, its history and its job go with it, and nothing is left under the old name. A listed screen stays listed, unless its set has a namesake. | Which namesake a job goes with. That each line keeps its screen. |
| An old rack opens whole | Once its fields are read, it opens just if no id or slot is shared and no held, torn or clean screen is marked. It loses no hold, size, screen or job's line. Its jobs open if they did when quotes were told apart. | Reading the fields. The order of merged jobs' lines. That edits keep namesakes apart. |
| A slot has one screen | No two screens ever share one. | Reading a slot's name. That a paste is only refused for a slot if it would leave two there. |

## Working on the code

    stet test       # runs the tests, which need Chromium
    stet prove      # proves the claims
    stet release    # writes the site to site/dist

The code is in site/src.

- The rules are in rules/. Begin with rack.stet, and see rack/sizes.stet for a set's size.
- The page's state is in shop.stet and journal.stet, and the claims on every handler are in
  app.stet.
- The views are in views/.

Of Stet's parts, it uses the look, extra/data_table and its grid, extra/undo, icons, uploads, and
the dialog, toasts, menus, tooltips, shortcuts and combobox widgets. It leaves out extra/panes,
since the side panel has one width, and moves under the register on a small screen.
