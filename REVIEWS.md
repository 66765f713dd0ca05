# Reviews

## January 8, 2027, of 863b7a2

I found two bugs, both in importing sheets. Everything here was seen on the page in Chromium. Each case starts from the example on March 1, 2027, with the default rules. Figures are diameter / depth.

### Bugs

**1. Import readings takes an export's untouched figures as new measurements, which clears a worn-out tire.**

Export the tires. On March 26, add a Date column, type one tread, and choose **Import readings**:

    Serial,Size,Type,Diameter,Tread,Repairs,Truck,Position,Diameter when exported,Tread when exported,Date
    K6F1893,59/80R63,Standard,3935,44,,HT-104,4,3935,54,2027-03-26
    K5M1260,59/80R63,Standard,3873,19,tread shoulder,HT-104,5,3873,19,2027-03-26

- *Right:* only the 44 is new. K6F1893 is 3,915 / 44, and K5M1260 stays 3,859 / 12 and worn out. Refusing the sheet would be safe too. README.md says that a figure that's left as an export showed it isn't a new entry, and TICKET.md that the gauge sheets are made from an export, and go into both imports.
- *Seen:* "Added 2 readings, and updated 0.", with no warning. K6F1893 is 3,935 / 44, and its details say that 3,935 mm was entered on March 26. K5M1260 is back to 3,873 / 19, and "worn out" has become "due off in 15 days".
- With the date on all 42 rows, and 48 typed for K6F1881 as well, the fleet's 6 wheel faults drop to 3. HT-104's left pair shows 11 mm apart, and lacks its warning "out of tolerance in 15 days". **Import CSV** gets both right from the same figures.

**2. Import CSV drops a typed depth that equals the day's estimate, so a fast-wearing tire can keep the site's rate.**

On March 2, move K7G2603 to HT-101 position 1, sign off all, and export. On March 8, change its Tread in that sheet from 95 to 93, and choose **Import CSV**. On April 7, do the same with 75.

- *Right:* both are readings, so it has a measured rate of 30, and reaches the front limit on May 2. That's what happens if the 93 goes in by **Inspect**. README.md says that a figure that was typed into a sheet counts as measured on the day of the import.
- *Seen:* on March 8, "Added 0 tires, and updated 0.", and no reading. On April 7 the tire has the site's rate of 18, and a front limit of May 19, which is 17 days late.
- It's easy to miss in a full sheet. On March 26, with 48 typed for K6F1881 and 44 for K6F1893, the page says "updated 1".

### For the owner to decide

README.md names or allows most of these, but each could hurt someone.

- **A new tire whose real serial is another's former one overwrites that tire, if it comes in a sheet.** Correct K7C2290 to K7C2920, and import the row `K7C2290,59/80R63,Standard,4025,95,,,`. The page says "Added 0 tires, and updated 1." The repaired spare K7C2920 goes from 4,003 / 84 to 4,025 / 95, and nothing names it. Only the forms refuse such a serial. Should an import name the rows that used a former serial?
- **A printed card stays good when the tire that it fits turns out to be worn out.** Move R6G5064 to HT-201 position 4, print, and then edit it to 3,300 / 5. The screen's card lists the new faults, but it's still "Card 1", and nothing says to take the paper back.
- **A truck that a sheet adds keeps 18 hours a day for the past, even if its hours are put right that same day.** Import a rear tire of 54 mm on a new truck, set the truck to 12 hours, and import a depth of 72 dated 2026-11-21. Its rate is 10, and it wears out on January 20, 2028. With the truck added by hand first, that's 15, and October 4, 2027. The page gives no hint of this.
- **Deleting a truck leaves a plan to strip a good tire from another.** Move K7E2415 from HT-104 to HT-101 position 1, and delete HT-101. The card says to remove K7E2415, and lists HT-104 position 2 as having no tire. Should that move be called off?
- **An unedited old export brings back what was deleted since.** Export, delete R5M4590, take K7C2290's repair off, and import the file. Both are back, with only "Added 1 tire, and updated 1."
- **A sheet of readings with the heading "Diameter (mm)" loses its diameters without a word.** Its treads are taken.
- **A reading that's being typed in a tire's details is blanked if another tab corrects that serial.**

### What else I tried, and found right

- Corrections with a partly signed card, a reload, a second tab, and a backup that replaces an emptied board.
- The proved rules, on the page: a repaired tire dragged or swapped toward the front, a gap at and just over the tolerance, signing off out of order, and the count of tires afterward.
- Sheets that are empty or ragged, or have repeated or blank headings, semicolons, tabs, quotes or a bad date. A backup that's cut short, or has a byte order mark.
- Figures such as 44.5, 4o, -1 and 250 in the forms, Undo's key with a form open, and printing from a full browser.
- The chart on a month's last day, a far time zone, a ten-year gap, and 750 random steps.
- 100 trucks with 3,200 tires. The slowest run, an import and then Suggest swaps on 80 pairs that it can't mend, took 11 s.
