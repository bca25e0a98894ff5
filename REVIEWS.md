# Reviews

## 2027-01-09, at cba2046

No wrong order, date or conflict was found, and no saved work was lost. There are three small bugs.

**Tried,** on the built page in Chromium, by mouse, keys and emulated touch:

- 200 random walls of up to 12 deposits, with dug and left-out deposits, corrections, readings,
  statements and all four verdicts, against a separate model written from README.md. The boxes,
  lines, dates, question marks, questions, note, lengths and counts of conflicts and circles all
  agreed, and no boxes overlapped.
- Undo after ticks, erasing, dragging a pin and replacing the wall. Two tabs, full storage, an
  unreadable saved wall, and files that were cut short, repeated a sample or came from another
  build. Odd years and names, and shortcuts inside fields, menus and dialogs.
- Printing to PDF, with up to 218 rows in Contacts and 120 in Samples. Every row was laid out for it.
- One dab of the brush that puts 35 of 36 layers in a circle. That takes 3 s with 108 samples. With
  216 it takes 14 s, and a key typed in the title then takes 7 s.

### Bugs, worst first

1. **On a touch screen, a new number is dropped without a word.** On Mill Lane, choose deposit 1,
   type 100 in Number, and with the Select tool tap deposit 14 on the wall. Deposit 1 should become
   100, as it does if that tap is a mouse click, or is on 14's box in the diagram. Instead 14's card
   opens, and deposit 1 is still 1. Seen at 390 and 1,400 pixels wide.
2. **A long title is cut short on paper.** Give a wall the title "Trench 4, north-facing section
   between grid pegs 105E and 109E, after removal of the baulk", and print it. The whole title should
   be there, since nothing else says which wall it is. It ends at "105E and 1…".
3. **A name in capitals runs out of its box.** On Mill Lane, name deposit 4 "WORM-WORKED MEDIEVAL
   SOIL". The name should be shortened to fit, as a lower-case one is. It crosses the edge of its box
   and runs into the box of 3. "DEMOLITION RUBBLE" also crosses its edge.

### For the owner to decide

Each was seen, and may be as you want it.

1. **A wide overhang gives wrong dates with the all-clear.** README.md gives this as a limit. Paint
   level layers 1 to 4, with boundaries at 0.4, 0.8 and 1.2 m down. Paint a dug pit 5 over 1–2 m along
   by 0.4–1.4 m down, widened to 0.6–2.5 m along from 0.6 m down, and pin AD 1200–1300 in it. Layer 2,
   which the pit was dug through, reads "AD 1200 or later", with no question mark. Should Findings
   ask when a deposit seals a pit that it also meets at the side?
2. **Leaving out can remove every sign of trouble from the diagram.** On Mill Lane, leave out 8, 12,
   13 and 14, and no box has "Dates conflict" or a question mark. On Barrow Field, leave out 4 and 5,
   and there's no red box. Findings still has both, but a matrix that's copied into a report doesn't.
   Should the note say so?
3. **The choice of a deposit is printed.** On Mill Lane, tick "Leave out of the diagram" for 4, and
   print at once. Since 4 is still chosen, pit 3 is faded, on the wall and in the diagram. Should
   paper ignore what's chosen?
4. **A deep sequence is too small to read on paper.** It's shrunk into a frame of about half a page.
   Dates come out at about 6 pt for 14 layers one over another, 4 pt for 20, and 2.5 pt for 36.
5. **An older build drops newer work without a warning.** README.md says so. A wall with a reading,
   dug pits and a deposit left out, opened in the build at f949a6a, was saved there with none of them.
   This matters after a rollback.
6. **A file's correction for a missing deposit passes to a new one.** README.md gives this as a limit.
   Open a file that has deposits 2 to 4, and "5 over 2" reversed. Paint a new layer on top. It's
   numbered 5, and is drawn under 2, with the all-clear. Only a file edited by hand should have this.

## 2027-01-09, at 8ac72ef

A second look, where the first didn't go. By README.md's rules, no wrong order or date was found, and
no work was lost that Undo couldn't bring back. There are four small bugs.

**Tried,** on the built page in headless Chromium, by mouse and keys:

- 20 runs of 130 random strokes, clicks and keys. None raised an error. Undoing everything gave Mill
  Lane again, and redoing it, or reloading, gave the same record, wall and diagram.
- Painting on a magnified, scrolled or resized wall, off its edge, by keys alone, and in strokes of
  1,200 moves. Thin layers, narrow postholes, fills inside a pit, and working from the top down.
- Double clicks on buttons that then go, leaving the Number field by keys and by mouse, composed
  Japanese text, four-digit numbers, and sorting Contacts.
- Six kills of the browser in a row, storage that's refused outright, a file with a byte-order mark,
  and odd titles as file names.
- Printing in dark mode, and Dates, Contacts and Samples from 390 to 1,280 pixels wide.
- Walls of up to 360 deposits with 60 samples. Each opened in under 2 s, and a key took 0.2 s at most.

### Bugs, worst first

1. **After Enter in Number, typing a name removes the deposit.** On Mill Lane, choose deposit 5, type
   105 in Number, press Enter and then Tab, and type "Roof fall". Tab should go to Name, as it does
   without the Enter, or when the number is refused. It goes to Remove deposit, so the space removes
   105 and its paint, and the letters change the tool. A message says it's removed, and Undo works.
2. **The click after a new number is lost, so the wrong deposit is painted.** On Mill Lane, take the
   Brush, choose deposit 1, type 100 in Number, click button 5 under the wall, and brush at 1 m along,
   0.7 m down. The click should choose 5, as one on 5 in the diagram does. But 100 stays
   chosen, the stroke paints topsoil, and 2, 3, 4, 5 and 100 become a circle. A click on the card's
   "Set aside" is lost in the same way. This is with a mouse, unlike the first review's bug 1.
3. **Thin layers hide each other's numbers on the wall.** On a blank wall, add six level layers from
   the top down, at 20, 75, 77.5, 80, 82.5 and 85 cm. Each number should be readable, since it's what
   ties a layer to its box, and there's 4 m of room. Those of 2 to 5 are piled in one spot, and only
   5 can be read. With layers 5 cm thick, 2, 3 and 4 are half covered.
4. **With a very long title, Download gives no file.** Give a wall a title of 250 letters, or of 90
   Chinese characters, and press Download. It should save, under a shorter name. No file comes, and
   the page says nothing. 230 letters or 75 characters work. A browser with a window may differ.

### For the owner to decide

Each was seen, and may be as you want it. The first two follow the settled rules.

1. **A posthole that's drawn 5 cm too high turns a date round, with the all-clear.** Paint level
   layers 1 and 2, meeting 40 cm down. Outline a new pit 3, 10 cm wide, from there to 75 cm down, and
   pin AD 120–140 in it. Layer 1 seals it, and reads "AD 120 or later". Begin the outline at 35 cm
   instead, and "3 cuts 1", though 1 covers its whole top. Layer 1 then reads "AD 140 or earlier",
   with no question mark. This is the overhang's opposite, and isn't among README.md's limits. Should
   Findings ask when a pit cuts something that it lies over nowhere?
2. **A deep fill inside a pit comes out older than the pit.** README.md's limit is that a pit and its
   fill are one deposit, but nothing stops her painting a second fill. Under the same layer 1, outline
   a pit 3, 60 cm wide and 70 cm deep, with AD 120–140 in it. Press New layer, and with Block paint a
   post-pipe 4 down its middle, 20 cm wide and 60 cm deep. It rests on 3 and should be the later. The
   page has "3 cuts 4" and "AD 140 or earlier", with the all-clear. Should Findings ask here too?
3. **A wide diagram is too small to read,** as the first review found of a deep one. With 6 postholes
   side by side, dates print at about 5 pt, and with 12 at under 3 pt. In a window 1,400 pixels wide,
   12 give text 2 pixels high until she zooms, and 30 give 7 pixels at the greatest zoom.
4. **Dates cuts off the numbers in a shared row.** State that 1001 is the same as 1002, 1003 and 1004.
   Their row reads "1001 = 1002 = 1003 = 10…", so 1004 can't be found there. Should the row wrap?
