# Reviews

## 2027-01-08, of d88e2be

**No bug found.**

### What I tried

All of it was on the built page, in Chromium.

- About 1,900 random pastes, tears, marks, reclaims, renames, jobs, burns, undos and reloads, with
  checks of my own on holds, listed designs, renames and pull sheets.
- Mark for me on 40 racks of 80 to 300 screens, against an exact search. It broke the fewest sets on
  all 40, including the two where it said "the best plan found".
- Odd names through a rename, a copy, a paste and a reload: quotes, `=` and `+`, markup, `__proto__`
  and accents. Odd dates and needs, and four time zones.
- Pasting and marking while sorted, filtered or grouped. Clicking away in the middle of an edit, and
  double-clicking Printed, Remove and Confirm reclaim.
- Two tabs, Back to a cached tab, and a frozen tab. Backing up, emptying and restoring a rack, and a
  backup or a saved rack that's cut short. Old pull sheets, and a sheet on a phone and in print layout.
- A full rack of 2,574 screens. It loads in 2 s, an edit or a plan takes under 2 s, and pasting over
  every row takes 13 s.

### For the owner to decide

These follow README.md's rules, or it doesn't rule them out, but each could hurt. The worst are first,
and each starts from the sample rack.

1. **Should ’ and ' be the same in a name?** Phones and word processors often put in the curly one.
   Add the job "St. Anne’s Choir", with Maroon 156 and Gold 110. The form suggests the rack's "St. Anne's
   Choir", but if you don't pick it, both lines are to burn and the set isn't protected. Mark C17 and
   confirm: the sheet says to wash St. Anne's Choir, Maroon, for St. Anne’s Choir, Maroon. A rename
   also lets "Dot’s Diner" stand beside "Dot's Diner".
2. **Should it matter whether the tear or its replacement is entered first?** Reclaim A12, give it
   Dot's Diner and Red, and then make the Red A04 Torn. C03 reads "Stray set has 2 of 3", though a
   sound Red and Cream are there. With only four 156 screens needed, Mark for me takes C03, which
   "breaks nothing". In the other order, it reads "Complete set of 2". The page can't tell this from a
   set that prints Red twice.
3. **Should a replaced screen stay replaced when its replacement's ink changes?** Reclaim A12, make A04
   Torn, and give A12 Dot's Diner and Red: C03 reads "Complete set of 2". Change A12's ink to Navy, as
   for a reprint in another color. C03 reads "Stray set has 2 of 3", so the set is free to wash.
4. **Should a design that's typed over another be dated today?** Type Fox Run over A12. With only three
   110 screens needed, Mark for me breaks Fox Run, the newest design, as "Last printed Jul 17, 2025".
   You asked for the date to stay, and this is what it can cost.
5. **Should retyping a screen with no ink replace a torn one?** Clear the inks of A10 and the torn D07.
   Clear A10's design, and type Pedal Pushers back. It reads "Complete set of 1", though nothing was
   burned and the set needs two. This is where the rules for slips and for replacing meet.
6. **Should a job's form notice another tab's edit?** Open Edit on one job in two tabs. Add a line and
   save in one, and then save in the other. The added line goes, with no warning.
7. **Should the page say why it won't take a smaller size?** Enter 3 as Moth & Lantern Tour's Screens
   in a full set. The field goes back to 4 with no message, since the set has four screens. That still
   counts as a step of Undo.

## 2027-01-08, second review, of c74dc54

**One bug found.**

### Bug: on a laptop, a few more meshes and bays leave the register with no rows

- **Input.** Open the sample rack in a window whose page is 1366 by 650, as on a small laptop, with no
  jobs listed. With Add screen, add four clean screens: E01 of mesh 86, F01 of 125, G01 of 180 and H01
  of 280. That makes 74 screens, of nine meshes, in eight bays.
- **Right answer.** The register's rows can be seen, or scrolled to. SPEC.md has the printer sort,
  filter, edit and mark in it, and this rack is well within README.md's limits. A row's menu is also
  the only way to hold, rename or remove.
- **What it did.** The register shrinks from six rows to its headings, with not one row readable, and
  the page doesn't scroll. A search for "Dot" says "Showing 2 of 74", and the headings go too. A reload
  doesn't help.
- **At other sizes.** At 1280 by 600, the same steps leave the register 2 pixels high, and adding only
  the first two screens leaves one row. At 1024 by 700, those two leave none. A taller window is fine.
  Listing a job lets you scroll to the rows, but they go again once the last job is Printed.

### What else I tried

All of it was on the built page, in Chromium, and found no other bug.

- Working by keyboard: typing along a row and down a column while sorted, grouped or filtered, Space,
  Ctrl+Z with the focus in various places, and Tab, Enter and Escape in the suggestions.
- Sorting by each column, searches, folded groups, and designs such as 007, None and Café as groups.
- Ragged pastes, blank lines and unmatched quotes. Control and invisible characters in names. Dates in
  seven languages, odd years in Add screen, and a page that's left open past midnight.
- Racks that three older builds saved, then undone and renamed in this one. An old build left open in
  another tab, which says that it can't save, and leaves the jobs alone. Storage that's blocked.
- 700 random steps. After each, the page was compared with a freshly loaded one, and each run was then
  undone and redone a step at a time.
- A pull sheet of 55 screens, printed to a PDF of three pages from dark mode. A day's work by touch, in
  an emulated phone held both ways.
- 2,574 sets of one with 2,000 screens needed, 1,200 screens of twelve meshes, and one set of 600. No
  step took over 6 s.

### For the owner to decide

README.md doesn't rule these out, but each could hurt. The worst are first, and each starts from the
sample rack.

1. **Should a row stay in view while you're editing it?** Search for Moth, and type Fox over A03's
   design. Press Tab and →, type Lime, and press Enter. A03 left the list as soon as its design changed,
   so Lime goes on A11, whose Gold is overwritten, and A03 stays White. Nothing says so.
2. **Should correcting a job's name take its burned screens with it?** Add the job "Fox Rnu", with Red
   110. Reclaim A12 and press Burn. Edit the job, and correct it to Fox Run. The line is to burn again,
   and A12 stays Fox Rnu and can be marked. It's then offered for its own job, as "to burn on A12".
   Rename its set… does what was meant, but the job's form doesn't say so.
3. **Should Space erase a design?** It ticks a screen in the Wash column. On A04's Design cell, Space
   and then Enter, or a click elsewhere, erases the design and its ink with no message. A04 then counts
   as clean toward tomorrow's need. Undo brings it back.
4. **Should Last use take a date in the future?** Enter 2052-12-16 for A03, in place of 2025. Mark for
   me then spares Moth & Lantern Tour as the newest set, and breaks Saltmarsh Folk Fest, which is seven
   months newer. A date with no year can do it too: in January, "3/4" is read as the coming March.
5. **Should a pull sheet break a long name that has no spaces?** With a design of 78 characters and a
   job of 60, both spelled like file names, the whole sheet prints smaller, and the job's name is cut
   off at the paper's edge.
