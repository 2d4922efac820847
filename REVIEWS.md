# Reviews

## 2027-01-08, of d88e2be

**No bug found.**

### What I tried

All of it was on the built page, in Chromium.

- About 1,900 random pastes, tears, marks, reclaims, renames, jobs, burns, undos and reloads, with
  checks of my own on holds, listed designs, renames and pull sheets.
- Mark for me on 40 racks of 80 to 300 screens, against an exact search. It broke the fewest sets on
  all 40, including the two where it said "the best plan found".
- Odd names through a rename, a copy, a paste and a reload: quotes, `=` and `+`, markup, `__proto__`
  and accents. Odd dates and needs, and four time zones.
- Pasting and marking while sorted, filtered or grouped. Clicking away in the middle of an edit, and
  double-clicking Printed, Remove and Confirm reclaim.
- Two tabs, Back to a cached tab, and a frozen tab. Backing up, emptying and restoring a rack, and a
  backup or a saved rack that's cut short. Old pull sheets, and a sheet on a phone and in print layout.
- A full rack of 2,574 screens. It loads in 2 s, an edit or a plan takes under 2 s, and pasting over
  every row takes 13 s.

### For the owner to decide

These follow README.md's rules, or it doesn't rule them out, but each could hurt. The worst are first,
and each starts from the sample rack.

1. **Should ’ and ' be the same in a name?** Phones and word processors often put in the curly one.
   Add the job "St. Anne’s Choir", with Maroon 156 and Gold 110. The form suggests the rack's "St. Anne's
   Choir", but if you don't pick it, both lines are to burn and the set isn't protected. Mark C17 and
   confirm: the sheet says to wash St. Anne's Choir, Maroon, for St. Anne’s Choir, Maroon. A rename
   also lets "Dot’s Diner" stand beside "Dot's Diner".
2. **Should it matter whether the tear or its replacement is entered first?** Reclaim A12, give it
   Dot's Diner and Red, and then make the Red A04 Torn. C03 reads "Stray set has 2 of 3", though a
   sound Red and Cream are there. With only four 156 screens needed, Mark for me takes C03, which
   "breaks nothing". In the other order, it reads "Complete set of 2". The page can't tell this from a
   set that prints Red twice.
3. **Should a replaced screen stay replaced when its replacement's ink changes?** Reclaim A12, make A04
   Torn, and give A12 Dot's Diner and Red: C03 reads "Complete set of 2". Change A12's ink to Navy, as
   for a reprint in another color. C03 reads "Stray set has 2 of 3", so the set is free to wash.
4. **Should a design that's typed over another be dated today?** Type Fox Run over A12. With only three
   110 screens needed, Mark for me breaks Fox Run, the newest design, as "Last printed Jul 17, 2025".
   You asked for the date to stay, and this is what it can cost.
5. **Should retyping a screen with no ink replace a torn one?** Clear the inks of A10 and the torn D07.
   Clear A10's design, and type Pedal Pushers back. It reads "Complete set of 1", though nothing was
   burned and the set needs two. This is where the rules for slips and for replacing meet.
6. **Should a job's form notice another tab's edit?** Open Edit on one job in two tabs. Add a line and
   save in one, and then save in the other. The added line goes, with no warning.
7. **Should the page say why it won't take a smaller size?** Enter 3 as Moth & Lantern Tour's Screens
   in a full set. The field goes back to 4 with no message, since the set has four screens. That still
   counts as a step of Undo.
