# Reviews

## January 8, 2027, of 863b7a2

I found two bugs, both in importing sheets. Everything here was seen on the page in Chromium. Each case starts from the example on March 1, 2027, with the default rules. Figures are diameter / depth.

### Bugs

**1. Import readings takes an export's untouched figures as new measurements, which clears a worn-out tire.**

Export the tires. On March 26, add a Date column, type one tread, and choose **Import readings**:

    Serial,Size,Type,Diameter,Tread,Repairs,Truck,Position,Diameter when exported,Tread when exported,Date
    K6F1893,59/80R63,Standard,3935,44,,HT-104,4,3935,54,2027-03-26
    K5M1260,59/80R63,Standard,3873,19,tread shoulder,HT-104,5,3873,19,2027-03-26

- *Right:* only the 44 is new. K6F1893 is 3,915 / 44, and K5M1260 stays 3,859 / 12 and worn out. Refusing the sheet would be safe too. README.md says that a figure that's left as an export showed it isn't a new entry, and TICKET.md that the gauge sheets are made from an export, and go into both imports.
- *Seen:* "Added 2 readings, and updated 0.", with no warning. K6F1893 is 3,935 / 44, and its details say that 3,935 mm was entered on March 26. K5M1260 is back to 3,873 / 19, and "worn out" has become "due off in 15 days".
- With the date on all 42 rows, and 48 typed for K6F1881 as well, the fleet's 6 wheel faults drop to 3. HT-104's left pair shows 11 mm apart, and lacks its warning "out of tolerance in 15 days". **Import CSV** gets both right from the same figures.

**2. Import CSV drops a typed depth that equals the day's estimate, so a fast-wearing tire can keep the site's rate.**

On March 2, move K7G2603 to HT-101 position 1, sign off all, and export. On March 8, change its Tread in that sheet from 95 to 93, and choose **Import CSV**. On April 7, do the same with 75.

- *Right:* both are readings, so it has a measured rate of 30, and reaches the front limit on May 2. That's what happens if the 93 goes in by **Inspect**. README.md says that a figure that was typed into a sheet counts as measured on the day of the import.
- *Seen:* on March 8, "Added 0 tires, and updated 0.", and no reading. On April 7 the tire has the site's rate of 18, and a front limit of May 19, which is 17 days late.
- It's easy to miss in a full sheet. On March 26, with 48 typed for K6F1881 and 44 for K6F1893, the page says "updated 1".

### For the owner to decide

README.md names or allows most of these, but each could hurt someone.

- **A new tire whose real serial is another's former one overwrites that tire, if it comes in a sheet.** Correct K7C2290 to K7C2920, and import the row `K7C2290,59/80R63,Standard,4025,95,,,`. The page says "Added 0 tires, and updated 1." The repaired spare K7C2920 goes from 4,003 / 84 to 4,025 / 95, and nothing names it. Only the forms refuse such a serial. Should an import name the rows that used a former serial?
- **A printed card stays good when the tire that it fits turns out to be worn out.** Move R6G5064 to HT-201 position 4, print, and then edit it to 3,300 / 5. The screen's card lists the new faults, but it's still "Card 1", and nothing says to take the paper back.
- **A truck that a sheet adds keeps 18 hours a day for the past, even if its hours are put right that same day.** Import a rear tire of 54 mm on a new truck, set the truck to 12 hours, and import a depth of 72 dated 2026-11-21. Its rate is 10, and it wears out on January 20, 2028. With the truck added by hand first, that's 15, and October 4, 2027. The page gives no hint of this.
- **Deleting a truck leaves a plan to strip a good tire from another.** Move K7E2415 from HT-104 to HT-101 position 1, and delete HT-101. The card says to remove K7E2415, and lists HT-104 position 2 as having no tire. Should that move be called off?
- **An unedited old export brings back what was deleted since.** Export, delete R5M4590, take K7C2290's repair off, and import the file. Both are back, with only "Added 1 tire, and updated 1."
- **A sheet of readings with the heading "Diameter (mm)" loses its diameters without a word.** Its treads are taken.
- **A reading that's being typed in a tire's details is blanked if another tab corrects that serial.**

### What else I tried, and found right

- Corrections with a partly signed card, a reload, a second tab, and a backup that replaces an emptied board.
- The proved rules, on the page: a repaired tire dragged or swapped toward the front, a gap at and just over the tolerance, signing off out of order, and the count of tires afterward.
- Sheets that are empty or ragged, or have repeated or blank headings, semicolons, tabs, quotes or a bad date. A backup that's cut short, or has a byte order mark.
- Figures such as 44.5, 4o, -1 and 250 in the forms, Undo's key with a form open, and printing from a full browser.
- The chart on a month's last day, a far time zone, a ten-year gap, and 750 random steps.
- 100 trucks with 3,200 tires. The slowest run, an import and then Suggest swaps on 80 pairs that it can't mend, took 11 s.

## January 8, 2027, a second review, of c588f3a

I looked where the review above didn't, and found three more bugs. The code hasn't changed since then, so its two are still open. Everything here was seen in Chromium, and cases and figures are given as above.

### Bugs

**1. On a page that was left open, a reading's date can start as an earlier day, and saving it overwrites that day's reading.**

Leave the page open on March 1, and move the clock on to March 26, as when a laptop wakes. Five seconds later, choose **Inspect** on HT-104. Type 48 for K6F1881 and 44 for K6F1893, leave the date alone, and save.

- *Right:* the date starts as March 26, as it does after a reload. By TICKET.md's case 1, K6F1893 is then 3,915 / 44, with two readings and a measured rate of 20, and the truck warns "Left pair: out of tolerance in 15 days".
- *Seen:* the date field has March 1, and still has it a minute later. Saving replaces March 1's depths, 55 and 54, with no message. K6F1893 is 3,921 / 37, with one reading and the site's rate, and the truck has no drift warning. The old date in the field is the only sign.
- Inspect does this if it's opened within a minute of the change of date, even by one night. A tire's details do it however long you wait. Leave K6F1893's open from March 1 until they show March 26's figures, and add a tread of 44. That also replaces the 54, and gives 3,921 / 37.

**2. A tab whose save has failed stops saving for good once another tab saves, and doesn't show that tab's work.**

Save any edit, and fill the browser's storage but for 300 characters. (I used filler, in place of years of readings.) Open a second tab. In the first, import 15 readings for K6F1893, which don't fit. In the second, give K7C2290 a bead repair, which does. In the first, delete R5M4590 to make room.

- *Right:* by README.md, a tab that has missed another's save refuses its next edit, shows the newer board, and asks you to try again. Without the second tab's edit, the deletion does make room, and everything is saved.
- *Seen:* the first tab takes that edit and later ones, doesn't show the repair, and says nothing of another tab. It saves nothing, even once all the filler is gone, and a reload loses all its work since the import. It does go on saying "Your changes couldn't be saved on this device", but making room no longer helps.

**3. When both halves of a swap are called off, the card still takes one of the tires off.**

Drag K6C1730 onto HT-101 position 5, which swaps it with K6F1904. Edit HT-101, and save the size 56/80R63 by mistake. Edit it again, and put 59/80R63 back.

- *Right:* both tires stay, and the card is empty. README.md says that forbidden moves are called off, and the page says "Called off, since the rules now forbid it: moving K6C1730, K6F1904."
- *Seen:* K6F1904 stays, but the card says "Remove K6C1730 from position 3, left rear outer", fits nothing there, and lists "Position 3: no tire".
- Repairs do it too. Swap the front tires K7A2188 and K7E2415, and import a tread repair for each. Both moves are "called off", but K7A2188 is still removed.

### For the owner to decide

The last four follow from rules in README.md, but each could hurt someone.

- **A scrapped tire can become a spare by accident, and then be suggested for the front.** Scrap K7G2603, and sign that off. Drop it on HT-101 position 6 by mistake, and drag K6B1517 back there. It "makes way, and goes to the spare rack", and Suggest swaps then fits it to HT-101 position 1. The card does say to fetch it from the scrap bay. Should it go back there when it makes way?
- **Only a printed card's first page has its number.** A card of 17 steps took two pages, and the second has no number or date. Once a card is replaced, nothing says which one a loose page belongs to.
- **Importing a tire sheet twice gives a tire its wear back.** Type 44 for K6F1893 in an export, and import it on March 26, and again on April 20. Its tread goes from 34 back to 44, its rate from 20 to 10, and its wear-out from June 7 to September 12. The page says only "updated 1". Should it warn of a sheet that it has seen?
- **Use today's date lets a reading from the wrong clock replace a true one.** With the clock in March 2028, enter 53 for K6F1893. With it put right, on March 26, 2027, enter 44 for that date, and then choose **Use today's date**. The 44 becomes 53, the rate is 2, and the tire lasts until October 2029.
- **After a reload, a mistaken sign-off costs a tire its measured rate.** After case 1's inspection, move K6F1893 to the rack, sign off, and reload, so that there's no Undo. Move it back that day, and sign off. Its rate goes from 20 to the site's 14, it wears out 31 days later, and its pair's drift warning goes.
- **A board that moves to another browser forgets the card that the fitters have.** Print card 1, open a backup in another browser, and change the plan. There's no warning, and the different steps print as "Card 1" too.

### What else I tried, and found right

- Boards and backups made by three older builds (514932c, 15fcb0f and 49da975), each with a partly signed card. Figures, flags and steps were the same.
- Killing the browser just after an edit and a Print. One tab's edits and backup in a full browser, and an unreadable board that's too large to copy.
- Serials such as 88, 007, 1E5 and -3 through a reload and an export, and truck names such as `=1+1` and `a,"b";c` through an export to an empty board.
- Sheets in UTF-16 or Windows-1252, or with a stray quote or comma, and readings 1,000 and 1,001 days old. "4,5" and "3.930" in a form, in English and German.
- Double clicks on a reading's Delete and on Sign off all, dragging and scrolling by touch, the chart under a search, and printing to PDF in dark mode.
- 100 trucks with 74,400 readings. Importing them took under 4 s, and an edit under 2 s.
