# Tire Bay

A workshop board for a mine's tire planner. It shows every haul truck from above, flags mismatched rear pairs, projects when each tire wears out from its readings, and turns a new arrangement into an ordered job card for the fitters. It runs in the browser with no server, and opens on an example fleet.

It's written in Stet, whose pages are experimental, and has been tried only in Chromium.

    stet run --watch    # serves the page, and needs Node 22.15 or later
    stet test
    stet prove

## The owner's rules

**Serials**

- A tire's **Edit** form corrects its serial, wherever the tire is. Case and spaces are ignored, so retyping the same one changes nothing. The correction and the form's other changes are one step for Undo, and if the form is refused, none is saved.
- A correction changes no tire's figures, readings, stays, repairs or place, today or in the plan. The same steps are signed off, and the same ones are left to do.
- A tire's details list its former serials, oldest first. One that it's corrected back to leaves the list. They're kept across reloads and in backups, and go when the tire is deleted.
- At any time a serial, present or former, stands for one tire at most. The forms refuse another tire's former serial, and the message names that tire.
- A tire's details can **Drop** any one of its former serials, as one step for Undo that changes nothing else. That serial is then free for any tire.
- In both kinds of sheet, a row with a former serial counts for that tire, and doesn't change its serial back. A message then names those serials, or the first ten and how many more, until it's dismissed.

**Readings**

- A reading is a date with a depth, a diameter or both. A tire keeps one for each date, and entering that date again replaces only the figures given. The date is today or up to 1,000 days earlier.
- A new tire's figures, and those that Edit changes, are a reading dated today. A figure that's left as the form showed it isn't a new entry.
- **Inspect** takes one date, and figures for the tires that are really on a truck. Blanks are skipped, a typed figure counts even if it equals the estimate, and saving is one step for Undo.
- A tire's details list its readings, newest first. One can be added there, and any can be deleted but its only one with both figures.
- In Inspect and in a tire's details, a date that hasn't been changed means the day of saving. The field opens on today, and moves on with the page's date. A date that was typed stays, even if it was today's.
- Readings of different dates give the same figures, in whatever order and on whatever day they're entered. Adding and then deleting a reading on a new date leaves the figures as they were.
- A board or a backup from before there were readings opens with the same figures as it had, which count as a reading on its saved day.

**Rates**

- A stay is a tire's time on one wheel, from its fitting's sign-off to its removal's, including both dates. Each night adds the truck's daily hours. Before the board knew a tire, it counts as having run as first recorded. Changing a truck's hours or the site's rates affects only later days.
- A stay has a measured rate when its earliest and latest depths are at least 500 hours apart, and the latest is lower. That's the tread lost between them per 1,000 hours, rounded to a whole millimeter, halves up, and kept within 1 to 200. Otherwise the stay uses the site's rate.
- Tread on any day is the latest depth up to then, less the wear since, at each stay's rate.
- Dates, flags, hints, suggestions and the chart use the measured rate on the wheel where the tire really is. They use the site's rate for any other wheel, including a front tire's later life at the rear.
- Planning or signing off a move never changes a tire's readings, or its tread and diameter that day.

**Diameters and pairs**

- A tire's diameter is the latest dated one, less twice the tread that it has lost since that date. A higher depth gives diameter back. It's shown within 1,000 to 5,000 mm.
- Diameters and gaps are worked out from exact wear, and each is then rounded to the nearest millimeter, halves up. A pair is judged by its rounded gap, so that can be a millimeter more or less than its tiles differ by.
- The gap goes on by exact wear at the diameter's limits. So two tires that both show 1,000 mm can be flagged as 30 mm apart.
- Everything uses today's diameter. A tire's details also give the last entered one, with its date, and the job card tells fitters to check each new pair.
- Wear keeps a pair's gap only while both tires have the same rate. If a matched pair in the plan will exceed the tolerance within the notice days, before either tire wears out, its truck warns of that. It counts as due soon. It isn't a fault, and Suggest swaps leaves it alone.

**Called-off moves**

- A new repair, another size or a stricter rule calls off the planned moves that it forbids. Other moves stay planned.
- A tire whose move is called off stays where it really is. It goes to the rack only if a move that's still allowed takes its wheel.
- If you drag away or delete the tire that was to take that wheel, the removal stays planned, and the board flags the bare wheel.

**Job cards**

- A card is headed "Draft" until Print is pressed, which gives it the next number. Signing off, printing again, reloading and any change that leaves its steps alone keep that number.
- Any change to a printed card's steps or their numbering makes it a draft again. If it had steps left, every screen warns that it's out of date, until that's dismissed or a card is printed. The next printed card says which one it replaces.
- If Undo brings back the steps of the last printed card, it has its number again, and the warning goes.
- In one browser, no number is given out twice. The numbers belong to the browser, and aren't in a backup.
- Sign-off records what was done, so it takes an inner and an outer tire in either order. If that leaves an outer tire in the way, the inner one's line says so.

**Sheets**

- If a row gives a known serial another size or type, nothing is imported. The message names the line, the serial and both values.
- If only a row's place differs from where the tire really is, its figures are taken and the tire stays. A message names those serials, or the first ten and how many more, until it's dismissed. A blank place means the rack, as it does for a new tire.
- In both imports, a known tire's figure becomes a reading exactly when it doesn't equal a "when exported" copy, even if it equals the day's estimate. **Import CSV** dates it today, each time that it's imported.
- **Import readings** takes the columns Serial, Date (as 2027-03-26), Tread and, optionally, Diameter. An unknown serial, a bad date or figure, or a serial twice on one date refuses the whole sheet, and the message names the line.
- **Import readings** skips a row whose figures all equal their copies, whatever its serial or date.

**The board**

- It judges the plan, so a fault leaves the board and Tire life as soon as its mend is planned, while the truck may still be running with it.
- A long gap between visits isn't confirmed. If the computer's clock jumps ahead, the next edit saves all that wear. Once the clock is right the page warns, and can turn its date back. That takes back the later nights and their wear, and dates any later readings and sign-offs today.
- Readings that were entered while the clock was ahead have no true date. **Use today's date** keeps the latest of those depths and the latest of those diameters, as today's reading, and drops the others. Undo brings them back.
- If the saved board can't be read, the page shows the example, and its warning downloads the saved text exactly. Once an edit has replaced it, **Files** offers the same download, and one for each earlier board that couldn't be read.

## Using it

1. Set the workshop's tolerance, tread limits and wear rates in **Site rules**. The defaults are only examples.
2. Add trucks, and click a bare wheel or **Add tire** to enter tires. For a whole fleet, import a CSV from **Files**.
3. Drag tires among the trucks, the spare rack and the scrap bay. While you hold one, each wheel says how it would do there. Without a mouse, open a tire and choose **Move…**. **Suggest swaps** adds moves that mend what's flagged.
4. Print the **Job card**. A move is only a plan, and its tire is blue, until its steps are signed off. Changing the plan makes the card a draft, so take the old one back and print again.
5. After gauging a truck's tires, enter the figures with its **Inspect**, or use **Import readings** in **Files**.
6. **Tire life** lists each tire's rate in its planned place and when it wears out, and how many to order for each month.

To correct a mistyped serial, open the tire and choose **Edit**. If another tire really has the mistyped one, **Drop** it in the corrected tire's details before you enter the other.

The last 100 changes can be undone until you leave the page or another tab saves. The board is kept only in this browser, so save a backup from **Files**. A browser has room for about 90,000 readings, and the page says so if it can't save.

## The rules that it keeps

The rules below are proved of the code that changes and judges a board, in the files that are named. Three limits apply to them all:

- The proofs stop short of the screens, the forms and the reading of sheets. They don't say that what you enter reaches that code, or that the page shows its answers.
- They're about one edit to one board, and assume that it doesn't panic. Undo, Redo, opening a backup and starting over replace the whole board, and are only tested.
- "Today" is the board's date, which can be ahead of a clock that has been put back.

**Serials**

- **Each serial number is in exactly one place,** both today and in the plan, and no wheel has two tires. A serial can't be added twice. Adding or deleting a tire leaves the others alone, and no other edit gains or loses one. Planning never changes where a tire really is. (layout, workshop)
- **Correcting a serial changes no tire's figures, readings, stays, repairs or place,** today or in the plan. The card has the same steps, and each is still done, ready or waiting. That the steps keep their numbers is only tested. (renaming, rotation, workshop)
- **A serial, present or former, stands for one tire until it's dropped, or that tire is deleted.** Dropping a former serial frees it, and changes nothing else. Any tire can be corrected to a serial, and a spare can be added under it, exactly when it stands for no other tire. So a sheet's row that has a former serial updates the corrected tire, even if you meant a new one. That sheets do this, and the order of former serials, are only tested. (workshop)

**Plans and job cards**

- **A job card removes a tire before fitting it elsewhere,** and clears a wheel before fitting another tire to it. That holds for the steps that are left, whatever has been signed off or changed. The first of them can always be done, and none is left exactly when every tire is at its planned place. (job_card, rotation)
- A fitting can't be signed off by itself while its tire is on a wheel, or its wheel is taken. Sign off all leaves every tire at its planned place. Grouping the steps by truck keeps them all, in order. (rotation, workshop, instructions)
- **A repaired tire is never suggested for the front when site rules forbid it,** by Suggest swaps or in a wheel's list of spares. However a plan was made, no step that's left on its card fits such a tire to the front. (suggest, workshop)
- **Calling moves off takes a tire off its wheel only for one that's still to be fitted there.** If that one's move is called off later, the tire stays after all. Calling off changes no other move that's still allowed. Keeping track of such a tire through your own moves, and through corrections, is only tested. (rotation, workshop)
- **Pairs are judged against the workshop's own tolerance.** Two tires that are planned side by side are mismatched exactly when today's rounded gap is over it, or their types differ and the site forbids that. Hints, lists of spares and Suggest swaps judge pairs in the same way. Only saving Site rules changes the rules. (site_rules, findings, suggest, workshop)
- A wheel is a fault exactly when the plan leaves it bare, or gives it a tire that's the wrong size, down to that axle's limit, or repaired and on a forbidden front. So a truck can show no fault while it's still running with one. (findings)
- Suggest swaps comes to an end, and gives no wheel a new fault and no pair a new mismatch. Each wheel that it changes gets a tire that's fit for it and matches its mate. (suggest)
- **A card's number never stands for two lists of steps.** Printing a draft takes the next number, and printing again keeps it. If the steps change while some are left, there's a warning, and a card that's printed during it names the one that it replaces. A new fault or note under the same steps brings no warning. This is proved of the log of cards. That the page gives the log the right steps after each change, and saves it, is only tested. (card_log)

**Readings and wear**

- **A tire's figures are always worked out from its readings and stays.** Each night wears a fitted tire by its truck's hours at its rate, until it has no tread, and a spare loses nothing. A diameter is the latest dated one, less twice the tread lost since, and is shown rounded and within its limits. Choosing a tire's rate, and adding up its wear since an earlier reading, are only tested. (history, tire, workshop)
- A reading that's dated today is taken as it stands. The new figures from Edit or the tire sheet are kept as today's reading, even if the tire already showed them. Telling which figures are new is only tested. (history, workshop)
- A reading is accepted exactly when its tire is on the board, and its date is today or up to 1,000 days earlier. It changes no stay and no other date's reading. A tire always keeps one with both figures. (history, workshop)
- **Two readings of different dates give the same figures and rates in either order.** Adding and then deleting one on a new date leaves them as they were. That the day of entry makes no difference is only tested. (history, workshop)
- **Planning or signing off a move never changes a tire's readings, or its tread and diameter that day.** Nor does changing a truck or the site's rules. A fitted tire's last stay is always on its wheel, and runs up to today. (workshop)
- **Wear alone never changes the gap between two tires that run side by side at the same rate,** while both have tread. (workshop)
- A measured rate needs a loss of tread over at least 500 hours. It's then the nearest whole rate from 1 to 200, halves up. Finding a stay's two depths, and the hours between them, is only tested. (stay)
- At a given rate, the days until a tire reaches a tread limit are counted exactly. So are the days until a matched pair exceeds the tolerance. Choosing the rates, and which pairs are warned of, are only tested. (wear)

**Other edits**

- **Only editing a tire changes its size, type or repairs.** A sheet's row counts as an edit. A tire's readings change only when one is entered or deleted, or the board's date is turned back. (workshop)
- Deleting a truck puts the tires that are really on it on the rack, and leaves the others where they really are. It also sends to the rack, in the plan, any tire that was planned for that truck. That part isn't proved. (workshop)

A saved board or a backup is **checked as it's read.** It's refused if a tire has no place, a wheel has two tires, a planned move is forbidden, a tire that's listed as called off isn't planned for the rack, a tire isn't at one of the places that its card takes it through, a tire's figures or its wheel disagree with its readings and stays, or a former serial is in use or belongs to no tire. A backup is also refused if it's dated after the year 9000. Suggest swaps also checks each move for a ban as it makes it.

These are only tested:

- All that the page draws and does, including dragging, forms, undo, saving, two tabs at once, and a fleet of a hundred trucks with two years of readings. The hints, the spares, the job card's reminder and the other screens are read back under rules that aren't the defaults. The printed layout was only looked at, and that the number is on the page before the print dialog opens was only tried by hand.
- That no edit is saved over another tab's work that this tab has missed, and that each is made on the day that it's saved, and leaves earlier days' readings alone unless it names their date. These are tried for every kind of edit in edits.tests, so add a new kind there.
- That working out a card or a suggestion never panics.
- A card's order of trucks and of inner and outer tires, its wording, and that it repeats no step.
- That Suggest swaps mends anything, and leaves sound wheels and pairs alone. A plain model checks that it misses no mend of the kinds that it tries: one spare, two spares, or a trade between mismatched pairs. The search is greedy, so a planner may do better.
- That a hint is what the truck shows after the drop, and which tires are due soon, and so aren't offered as spares.
- Measured rates, and the figures that follow from late or deleted readings. A plain model, rules/diary.tests, follows each tire night by night through drawn edits, sign-offs and readings.
- Adding a front tire's rear life to its front life, the dates and monthly counts, and that a drift's warning names the day on which the pair is first flagged.
- Card numbers across Undo, backups, reloads, tabs and a full browser, and that a finished card brings no warning. A plain model follows the paper through drawn edits.
- Reading spreadsheets and backups, keeping an older board's figures, which readings Use today's date keeps, refusing a row of another size or type, naming the tires that are listed elsewhere or under a former serial, downloading an unreadable board, which of a sheet's figures become readings (rules/gauging.tests draws exports that come back filled in), recording repairs, and treating "ab 1" and "AB1" as one serial.

The tests of cards, hints and suggestions draw workshops from rules/drawn.tests, with varied rules, two tire sizes, and a plan that's partly signed off.

## What the brief left open

- The example wears from the first visit, even if it's never edited. **Files** has a fresh one.
- Every truck has six positions, numbered from the left front, and one of fifteen tire sizes. There are three tire types. Lengths are whole millimeters. Only rear tires count as pairs.
- Dragging a tire to a truck of another size, or a repaired one to a forbidden front, is refused. A tire that's really in such a place can be recorded, and is flagged.
- A mismatched pair or a worn tire can be planned. The job card lists such faults on the trucks that it covers.
- A tire that's dropped on another swaps with it. The other goes to the rack instead if it's banned from the vacated wheel, or too worn for it.
- An older board's reading keeps its fractions of a millimeter, so that no gap or date moves. It's shown rounded.
- In a sheet of readings, Tread may be blank beside a diameter. A row with neither figure refuses the sheet.
- A tire that's taken off and put back on the same wheel starts a new stay. Stays keep the name of a deleted truck, and list each of the site's rates that they ran at.
- A truck that a sheet adds is first recorded at 18 hours a day, and its tires' earlier nights count at that. So add a truck by hand first if its hours differ, and you have older readings for it.
- A pair isn't warned of if it would exceed the tolerance on the very day that one of its tires wears out.
- Suggest swaps mends faults. It doesn't replace a tire just because it's due soon. With 200 mismatched pairs that it can't mend, it holds up the page for about five seconds.
- An export repeats each diameter and tread in two "when exported" columns. A figure and its copy are compared as numbers, and a blank copy is no copy. Delete those columns to take every figure, as from another browser's export.
- A step is its tire and its two places, so renaming a truck or correcting a serial that's in a printed card's steps puts the card out of date. The notes under the steps and the list of faults can change without that. Deleting a truck or a tire can renumber the steps even if it isn't on the card, and that counts as a change.
- Redo brings a card's number back as Undo does. Planning the same steps again by hand makes a new draft. A card whose warning was dismissed is still named as replaced.
- If the browser can't save a card's number, the card is printed as a draft, and the page says so. The browser's own print command gives no number.
- A tab that has missed another's save refuses its next edit or Print, shows the newer board, and asks you to try again. That fails in a tab whose own save didn't fit in a full browser, which is the one bug in REVIEWS.md that's still open.
- A board that's dated later than the computer's date counts no wear, and says so.
- If two tabs edit one tire's repairs, the new repairs from both are kept.
- An import's message names each former serial once, however many rows have it. It leaves out a row of readings that was skipped.
- A sheet that lists one tire under two of its serials lists it twice, and is refused. In a sheet of readings, that's only on the same date.
- If another tab corrects a serial, a form, the details or a tire in hand here stays with that tire, even if the former serial is then dropped and given to another. An Edit form whose serial wasn't touched doesn't change it back.

## The code

site/src/rules/ has no vars or views. A Tire there has today's figures, which the Workshop keeps in step with that tire's History. store.stet, carrying.stet, screens.stet, following.stet and files.stet hold the page's state and actions, and site/src/views/ draws it.

The page uses Stet's look, data_table, undo, uploads, icons, dialog, toasts, tabs, tooltips and shortcuts, and the dragging from extra/sortable. It leaves sortable's lists and board, since those put rows in order, while a wheel holds one tire and a drop is a swap. It leaves data_table for a tire's readings and stays, which are short lists in one order. It leaves panes, since the rack needs no resizing and goes below the trucks on a phone, and menus and combobox, since its few short lists fit a plain select.
