# Tire Bay

Tire Bay is a workshop board for a mine's tire planner. It shows every haul truck from above, flags mismatched pairs, and projects when each tire will wear out. You plan moves by dragging tires, and the page turns them into an ordered job card for the fitters.

It runs in the browser with no server. It's written in Stet, whose pages are experimental, and has been tried only in Chromium.

## From the example to a job card

You need Stet, and Node 22.15 or later. Run this in the project's folder, and open http://127.0.0.1:8080.

    stet run

A first visit shows an example fleet. If you've been here before, choose **Files**, **Example fleet** and **Replace** for a fresh one.

1. Find the truck HT-101, which flags "Position 1: has reached the 60 mm front limit".
2. Drag the spare K7G2603 onto that position. Without a mouse, open the tire and choose **Move…**. The page says "K7A2041 makes way, and goes to the spare rack." Both tires turn blue, since the move is only a plan.
3. Open **Job card**. It's headed "Draft", and has two steps:

       Remove K7A2041 from position 1, left front
       Fit K7G2603 to position 1, left front

4. Choose **Print**. The heading becomes "Card 1", and the browser's print dialog opens.
5. When the fitters have finished, choose **Sign off all**, and then **Close the card**.

For your own fleet, choose **Empty board** in **Files**, and set your limits in **Site rules**, whose defaults are only examples. Then add trucks and click their wheels to enter tires, or use **Import CSV** in **Files**. **Suggest swaps** plans moves that mend what's flagged, a truck's **Inspect** takes new measurements, and **Tire life** shows how many tires to order for each month. The board is kept only in this browser, so save a backup from **Files**.

## What is proved, and what is only tested

The rules below that are marked *Proved* have been proved for every board. They cover where tires are, the order of a card's steps, bans, pairs, card numbers and much of the arithmetic of wear. The proofs have three limits:

- They stop short of the screens, the forms and the reading of sheets. They don't say that what you enter reaches the proved code, or that the page shows its answers.
- They're about one edit to one board, and assume that it doesn't panic. Undo, Redo, opening a backup and starting over replace the whole board, and aren't covered.
- "Today" is the board's date, which can be ahead of a clock that has been put back.

Everything else is only tested, including all that the page draws and does, and that working out a card or a suggestion never panics. The tests drive the page, with two tabs at once and with a hundred trucks. They also compare wear, suggestions and card numbers with plain models, on boards that are drawn at random. The printed layout was only looked at, and that a card has its number before the print dialog opens was only tried by hand.

## Rules that must always hold

- Each serial number is in exactly one place, both today and in the plan, and no wheel has two tires. Only adding or deleting a tire gains or loses one, and that leaves the others alone. Planning never changes where a tire really is. *Proved.*
- A serial, present or former, stands for one tire until it's dropped or that tire is deleted. A tire can be corrected to a serial, or a spare added under it, exactly when it stands for no other. *Proved.*
- Whatever has been signed off or changed, a card's remaining steps remove a tire before fitting it elsewhere, and clear a wheel before fitting another to it. The first can always be done, and none is left exactly when every tire is at its planned place. *Proved.*
- A repaired tire is never suggested for the front when site rules forbid it, and no remaining step fits one there, however the plan was made. *Proved. Suggest swaps also checks each move for a ban as it makes it.*
- A planned pair is mismatched exactly when today's rounded gap is over the workshop's own tolerance, or its types differ and the site forbids that. Hints, lists of spares and Suggest swaps judge pairs in the same way, and only saving Site rules changes the rules. *Proved.*
- A card's number never stands for two lists of steps. *Proved of the log of cards. Giving the log the right steps, and saving it, are only tested.*
- A tire's figures are always worked out from its readings and stays. Planning or signing off a move, or changing a truck or the rules, never changes its tread or diameter that day. *Proved.*
- A tire's size, type and repairs change only by its Edit form or a sheet's row. Its readings change only when one is entered or deleted, or the board's date is turned back. *Proved.*

## Rules by subject

### Trucks and tires

- A truck has six positions, numbered from the left front, and one of fifteen tire sizes. Only its rear tires count as pairs. There are three tire types, and lengths are entered in whole millimeters.
- Deleting a truck puts the tires that are really on it on the rack, and leaves the others where they really are. *Proved.* Any that were planned for it are then planned for the rack.

### Serials

- Case and spaces in a serial are ignored.
- A tire's Edit form corrects its serial, wherever the tire is. The form's changes are saved or refused together.
- A correction changes no tire's figures, readings, stays, repairs or place, and each of the card's steps is still done, ready or waiting. *Proved.* The steps keep their numbers too.
- A tire's details list its former serials, oldest first, and one that it's corrected back to leaves the list. A form that refuses a former serial names its tire.
- **Drop**, in those details, frees one former serial and changes nothing else. *Proved.*

### Planning

- The board and Tire life judge the plan, so a fault goes as soon as its mend is planned, while the truck may still be running with it.
- A wheel is a fault exactly when the plan leaves it bare, or gives it a tire that's the wrong size, down to that axle's limit, or repaired and on a forbidden front. *Proved.*
- A move to a truck of another size, or of a repaired tire to a forbidden front, is refused. A tire that's really in such a place can be recorded. A worn tire or a mismatched pair can be planned.
- While you hold a tire, each wheel shows how it would do there. A tire that's dropped on another swaps with it, but the other goes to the rack if it's banned from the vacated wheel, or too worn for it.
- Suggest swaps comes to an end, and adds no fault or mismatch. Each wheel that it changes gets a tire that's fit for it and matches its mate. *Proved.*
- Suggest swaps mends faults with one spare, two spares or a trade between mismatched pairs. It doesn't replace a tire for being due soon, and a spare that would be due soon isn't offered. Its search is greedy, so a planner may do better.

### Called-off moves

- A new repair, another size or a stricter rule calls off just the planned moves that it forbids. A called-off tire stays where it really is, unless a move that's still allowed takes its wheel. It then goes to the rack, but stays after all if that move is called off too, even in a later edit. *Proved. Keeping track of such a tire through your own moves and corrections is only tested.*
- If you drag away or delete the tire that was to take that wheel, the removal stays planned, and the board flags the bare wheel.

### Job cards

- A card groups its steps by truck, which loses none and keeps their order. *Proved.* It repeats no step, takes an outer tire off first and fits it last, lists the faults that are left on its trucks, and tells the fitters to check each new pair.
- A fitting can't be signed off by itself while its tire is on a wheel, or its wheel is taken. Sign off all leaves every tire at its planned place. *Proved.*
- An inner and an outer tire can be signed off in either order. If that leaves the outer one in the way, the inner one's line says so.
- Printing a draft gives it the next number, which it keeps until its steps change. It's then a draft again. If it had steps left there's a warning, and a card that's printed during that names the one that it replaces. *Proved of the log of cards.*
- The warning is on every screen until it's dismissed or a card is printed. A card whose warning was dismissed is still named as replaced.
- A step is its number, its tire and its two places. So renaming a truck or correcting a serial in the steps changes them, and deleting any truck or tire can renumber them. Sign-offs, notes and faults aren't changes.
- If Undo or Redo brings back the last printed card's steps, it has its number again, and the warning goes. Planning the same steps by hand makes a new draft.
- Numbers belong to the browser, which never gives one out twice, and they aren't in a backup. If it can't save a number, the card is printed as a draft, and the page says so. The browser's own print command gives no number.

### Readings

- A reading is a date with a depth, a diameter or both. Entering a date again replaces only the figures given. A new tire's figures are its first reading, dated today.
- A reading is accepted exactly when its tire is on the board, and its date is today or up to 1,000 days earlier. It changes no stay and no other date's reading, and a tire always keeps one with both figures. *Proved.*
- Readings of different dates give the same figures and rates in either order, and adding and then deleting one on a new date leaves them as they were. *Proved.* The day of entry makes no difference either.
- A figure that's changed in Edit, or new in the tire sheet, is today's reading. It's taken as it stands, even if it equals the estimate. *Proved. Telling which figures are new is only tested.*
- Inspect takes one date, and figures for the tires that are really on a truck. It skips blanks, and counts every typed figure. A tire's details list its readings, newest first, and can add or delete one.
- In both of those forms, an untouched date means the day of saving, and moves on with the page's date. A typed date stays, even if it was today's.

### Wear

- A stay is a tire's time on one wheel, from its fitting's sign-off to its removal's, including both dates. Putting a tire back on the same wheel starts a new one. Before the board knew a tire, it counts as having run as first recorded.
- A fitted tire's last stay is on its wheel, and runs up to today. Each night wears it by its truck's daily hours at its rate, until it has no tread, and a spare loses nothing. *Proved. Choosing the rate is only tested.*
- Tread on any day is the latest depth up to then, less the wear since, at each stay's rate. New hours or site rates count only for later days. A stay lists each of the site's rates that it ran at, and keeps a deleted truck's name.
- A stay has a measured rate when its earliest and latest depths are at least 500 hours apart, and the latest is lower. That's the tread lost per 1,000 hours, rounded to a whole millimeter, halves up, and kept within 1 to 200. *Proved. Finding the two depths and their hours is only tested.*
- A measured rate is used only on the wheel where the tire really is. Otherwise the site's rate is used, as it is for a front tire's later life at the rear.
- At a given rate, the days until a tire reaches a tread limit, or a matched pair exceeds the tolerance, are counted exactly. *Proved.*

### Diameters and pairs

- A diameter is the latest dated one, less twice the tread lost since, so a higher depth gives diameter back. It's shown to the nearest millimeter, halves up, and within 1,000 to 5,000 mm. *Proved.* The page uses today's diameter, and a tire's details also give the last entered one, with its date.
- A pair's gap is rounded in the same way, but from exact wear, and past those limits. So it can be a millimeter more or less than the tiles differ by, and two tires that both show 1,000 mm can be 30 mm apart.
- Wear never changes the gap between two tires that run side by side at the same rate, while both have tread. *Proved.*
- A truck warns of a matched pair in the plan that will exceed the tolerance within the notice days, and before the day on which either tire wears out. That counts as due soon, and isn't a fault.

### Sheets

- A bad row refuses the whole sheet, and the message names its line.
- An export repeats each diameter and tread in a "when exported" column. In both imports, a known tire's figure is new exactly when it doesn't equal that copy. They're compared as numbers, and a blank copy is no copy, so delete those columns to take every figure.
- Import CSV adds new tires and their trucks, and updates known tires, whose repairs it can add to but never erase. It refuses a tire that's listed twice, or with another size or type than it has, and then names the serial and both values.
- A known tire that's listed in another place takes its figures and stays where it is. A blank place means the rack.
- Import readings takes the columns Serial, Date (as 2027-03-26), Tread and, optionally, Diameter. Either figure may be blank, but not both. It refuses an unknown serial, a bad date or figure, and a tire that's listed twice on one date. It skips a row whose figures all equal their copies, whatever its serial or date.
- A row with a former serial counts for that tire, even if you meant a new one, and doesn't change its serial back.
- After an import, one message names the tires that were listed in another place, and another the former serials whose rows were taken. Each names up to ten, once each, says how many more there are, and stays until it's dismissed.

### Saving, dates and other tabs

- Each edit, even a whole form or sheet, is one step for Undo. The last 100 can be undone until you leave the page or another tab saves. A backup has the whole board, with its former serials.
- An edit is made on the day that it's saved, and leaves an earlier day's readings alone unless it names that date. The example wears from the first visit, even if it's never edited.
- If the clock jumps ahead, the next edit saves all that wear without asking. A board that's dated after the computer's date counts no wear, and warns of that.
- The warning's **Use today's date** takes back the later nights, and dates later sign-offs today. Of the later readings, it keeps only the latest depth and the latest diameter, as today's.
- A tab that has missed another's save refuses its next edit or Print, shows the newer board, and asks you to try again. If two tabs edit one tire's repairs, the new ones from both are kept.
- A form, the details or a tire in hand stays with its tire if another tab corrects the serial, undoes that, or gives the former serial away. An Edit form whose serial wasn't touched doesn't change it back.
- A saved board or a backup is checked as it's read. It's refused if a tire has no place or is off its card's route, a wheel has two tires, a planned move is forbidden, a tire that's listed as called off to the rack isn't planned there, a tire's figures or wheel disagree with its readings and stays, or a former serial is in use or has no tire. A backup is also refused if it's dated after the year 9000.
- If the saved board can't be read, the page shows the example, and its warning downloads the saved text exactly. Once an edit has replaced it, Files offers that download, and one for each earlier unreadable board.
- A board from before there were readings keeps its figures, fractions and all, as a reading on its saved day.

## Known limits

### Saving

- A browser has room for about 90,000 readings, and the page says so if it can't save.
- A tab whose save failed stops saving once another tab saves. It doesn't show that tab's work, and a reload loses its own.
- A reading that's being typed in a tire's details is blanked if another tab corrects that serial.
- Use today's date lets a reading from the wrong clock replace a true one that's dated today.

### Planning and cards

- A scrapped tire that's planned for a wheel, and then makes way, can become a spare, and so be suggested.
- Deleting a truck leaves the card to take a good tire off another truck, if it was planned for the deleted one.
- A printed card brings no warning if a tire that it fits turns out to be worn out.
- Only a printed card's first page has its number.
- A board that's moved to another browser forgets the card that the fitters have, and numbers its next one from that browser's count.
- After a reload, a mistaken sign-off can't be undone, and putting the tire back costs it its measured rate.
- With 200 mismatched pairs that it can't mend, Suggest swaps holds up the page for about five seconds.

### Importing

- A tire sheet that's imported again on a later day gives wear back, since its figures are dated that day too.
- An old export brings back a deleted tire or repair.
- Import readings ignores a column headed "Diameter (mm)".
- A truck that a sheet adds is first recorded at 18 hours a day, and its tires' earlier nights keep that. If its hours differ and you have older readings, add it by hand first.

## The code

Run `stet test` for the tests, and `stet prove` for the proofs. The code is in site/src:

- **rules/** has the rules and their claims, with no vars or views. Start at workshop.stet, which has the board's type. Its parts in workshop/ each do one job, and specs.stet there has their spec functions. The export and the two imports are in sheets/.
- **store.stet** holds the board, and every edit goes through its `change`. screens.stet, carrying.stet, sheets.stet and files.stet have the page's other state and actions.
- **views/** draws the page, and app.stet puts it together.

A module's tests are beside it, and tests of the page that span modules are in **page_tests/**, by subject. The page's tests share the helpers in page_tests/driving.tests, and the rules' tests those in rules/samples.tests, sample_sheets.tests and drawn.tests. Add any new kind of edit to page_tests/edits.tests, since several tests try them all. Spec functions and plain models, such as `can_run`, `is_needed` and rules/diary.tests, are written apart from the code that they check, so don't merge them with it.

The page uses Stet's look, data_table, undo, uploads, icons, dialog, toasts, tabs, tooltips and shortcuts, and the dragging from extra/sortable. It leaves sortable's lists and board, since a wheel holds one tire and a drop is a swap. It leaves data_table for a tire's readings and stays, which are short lists in one order. It leaves panes, since the rack needs no resizing, and menus and combobox, since its short lists fit a plain select.
