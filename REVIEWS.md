# Reviews

## 2027-01-09, at cba2046

No wrong order, date or conflict was found, and no saved work was lost. There are three small bugs.

**Tried,** on the built page in Chromium, by mouse, keys and emulated touch:

- 200 random walls of up to 12 deposits, with dug and left-out deposits, corrections, readings,
  statements and all four verdicts, against a separate model written from README.md. The boxes,
  lines, dates, question marks, questions, note, lengths and counts of conflicts and circles all
  agreed, and no boxes overlapped.
- Undo after ticks, erasing, dragging a pin and replacing the wall. Two tabs, full storage, an
  unreadable saved wall, and files that were cut short, repeated a sample or came from another
  build. Odd years and names, and shortcuts inside fields, menus and dialogs.
- Printing to PDF, with up to 218 rows in Contacts and 120 in Samples. Every row was laid out for it.
- One dab of the brush that puts 35 of 36 layers in a circle. That takes 3 s with 108 samples. With
  216 it takes 14 s, and a key typed in the title then takes 7 s.

### Bugs, worst first

1. **On a touch screen, a new number is dropped without a word.** On Mill Lane, choose deposit 1,
   type 100 in Number, and with the Select tool tap deposit 14 on the wall. Deposit 1 should become
   100, as it does if that tap is a mouse click, or is on 14's box in the diagram. Instead 14's card
   opens, and deposit 1 is still 1. Seen at 390 and 1,400 pixels wide.
2. **A long title is cut short on paper.** Give a wall the title "Trench 4, north-facing section
   between grid pegs 105E and 109E, after removal of the baulk", and print it. The whole title should
   be there, since nothing else says which wall it is. It ends at "105E and 1…".
3. **A name in capitals runs out of its box.** On Mill Lane, name deposit 4 "WORM-WORKED MEDIEVAL
   SOIL". The name should be shortened to fit, as a lower-case one is. It crosses the edge of its box
   and runs into the box of 3. "DEMOLITION RUBBLE" also crosses its edge.

### For the owner to decide

Each was seen, and may be as you want it.

1. **A wide overhang gives wrong dates with the all-clear.** README.md gives this as a limit. Paint
   level layers 1 to 4, with boundaries at 0.4, 0.8 and 1.2 m down. Paint a dug pit 5 over 1–2 m along
   by 0.4–1.4 m down, widened to 0.6–2.5 m along from 0.6 m down, and pin AD 1200–1300 in it. Layer 2,
   which the pit was dug through, reads "AD 1200 or later", with no question mark. Should Findings
   ask when a deposit seals a pit that it also meets at the side?
2. **Leaving out can remove every sign of trouble from the diagram.** On Mill Lane, leave out 8, 12,
   13 and 14, and no box has "Dates conflict" or a question mark. On Barrow Field, leave out 4 and 5,
   and there's no red box. Findings still has both, but a matrix that's copied into a report doesn't.
   Should the note say so?
3. **The choice of a deposit is printed.** On Mill Lane, tick "Leave out of the diagram" for 4, and
   print at once. Since 4 is still chosen, pit 3 is faded, on the wall and in the diagram. Should
   paper ignore what's chosen?
4. **A deep sequence is too small to read on paper.** It's shrunk into a frame of about half a page.
   Dates come out at about 6 pt for 14 layers one over another, 4 pt for 20, and 2.5 pt for 36.
5. **An older build drops newer work without a warning.** README.md says so. A wall with a reading,
   dug pits and a deposit left out, opened in the build at f949a6a, was saved there with none of them.
   This matters after a rollback.
6. **A file's correction for a missing deposit passes to a new one.** README.md gives this as a limit.
   Open a file that has deposits 2 to 4, and "5 over 2" reversed. Paint a new layer on top. It's
   numbered 5, and is drawn under 2, with the all-clear. Only a file edited by hand should have this.
