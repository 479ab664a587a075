# Reviews

## 2027-01-09, of commit 7273c87

I found no wrong figure. The five bugs below are in entering and printing a farm.

### What I tried

I drove the built page in Chromium, with real key presses, clicks, drags and the clipboard.

- 120 random farms with Lands, dashes, blanks, nested marks and deductibles, against a separate model
  written from README.md. Premiums, payouts and worst years agreed. After Use, both best plans matched
  the best of every possible marking.
- 32 odd CSV files, such as repeated headings, ragged rows, stray quotes, other separators and UTF-16.
  Blocks pasted into both grids, and numbers typed in English, French and German browsers.
- 200 fields over 50 years. Each tab opened in about 0.3 s, and 200 yields typed down a column all landed.
- Undo, replacing a farm and getting it back, two tabs, full storage, a save or a file cut short, and printing.

### Bugs, worst first

Bugs 1, 2, 3 and 5 start from this file, opened as Olsen.csv and arranged by crop, with 25% for a whole crop.

    Field,Crop,Location,Acres,Guarantee,Price,Premium,2023,2024,2025,2026
    North,Wheat,Home,100,40,8,20,30,39,45,25
    South,Wheat,Home,100,40,8,20,44,42,34,40
    East,Canola,Home,100,30,15,30,33,31,20,30

**1. In Yields, Ctrl+Z after a paste keeps the paste, and takes back an earlier yield instead.**

- Input: type 11 in East in 2026, and press Enter. Click North in 2023, and paste two rows of two cells,
  1, 2 and 3, 4. Press Ctrl+Z, and click Replay.
- Right: the paste is undone, and East keeps its 11. Ctrl+Z is the page's Undo, and README.md says that
  typing and pasting in the yields do what they would in a spreadsheet.
- Seen: the four pasted yields stay. The focus jumps to East in 2026, which goes back to 30, and that's
  saved with no notice. Payouts are $147,800, from yields that the person never meant. With nothing typed
  earlier, Ctrl+Z does nothing.

**2. A form that was opened for one client's farm changes another client's.**

- Input: select North, press Add a crop, and leave the form open. In a second tab, open Berg.csv, which is
  the same file with North renamed X. Agree to replace Olsen, and arrange it. Back in the first tab, fill in
  the form for Oats, and press Save field.
- Right: it's refused, or the form closes, since North and its farm have gone. README.md says that adding a
  crop changes no field but the one that was selected.
- Seen: Berg gains Olsen's North (Oats), and Berg's field X, which was never selected, gets the Land
  "North". That's saved with no notice.

**3. In Fields, an entry that isn't valid is dropped without a word if the next click is on a tab.**

- Input: in North's price, which shows $8.00, type `$9.50`. Click Replay. Typing `1,200` in its acres does
  the same.
- Right: the page says that the entry was refused, as it does after Enter, and as it does for a bad
  discount that's left by clicking a tab.
- Seen: Replay opens with no notice, and all its figures still use $8.00. Back in Fields, the typing has
  gone, and there's no message there either.

**4. Print cuts off yields.**

- Input: a farm with twelve years, and an oat field that yields 109.4 in each. Go to Yields, and print on
  Letter paper.
- Right: the paper says 109.4. Nobody can click a printed cell to see the rest.
- Seen: each of those cells says "10…". With twenty years, a yield in pounds such as 1811 prints as "1…".
  With twenty years on a screen 1366 wide, 1936.2 shows as "193…".

**5. Fields says that it changed cells when it refused them.**

- Input: copy two rows that each say A, and paste them into North's Land.
- Right: only the refusal, since A would have two yields in 2023.
- Seen: the refusal is shown as a notice and nothing changes, but the line under the grid says "Changed 2 cells".

### For the owner to decide

Each of these follows README.md, but could hurt a user.

- **Add a crop insures land for the years before it was bought.** Open README.md's rotating file, arrange it
  by crop at 25%, and add canola to East at $30 an acre. East's wheat has dashes in 2023 and 2024, but the new
  crop is blank there. Premiums go from $16,500 to $28,500, and the worst year from 2023 to 2025. The page
  says only that 2 yields are missing. Should a new crop start with a dash where the land wasn't farmed?
- **Add a crop can join two pieces of land that share a name.** It suggests the field's name as the Land.
  Take a North at Home with a yield only in 2023, and a North at River with one only in 2024. Adding a crop to
  each makes them one piece, so each loses a year's premium, with no notice. If both have a yield in one
  year, it's refused.
- **Between tabs, 1.200 is read as 1.2.** A tab-separated file with 1.200 acres, a guarantee of 1.500 and a
  yield of 1.300 opens as 1.2, 1.5 and 1.3, with no warning. Between semicolons, such numbers are refused.
- **A saved farm that can't be read is replaced without asking.** The page warns of it, but Start a new farm
  then overwrites it at once, and Undo brings back only the example.
- **The deductible is per field.** README.md's open question still needs an answer.

## 2027-01-09, a second look, of commit afb2d82

I found no wrong calculation. Three of the four bugs below save something that the person didn't mean to
enter, and one is in printing. The program hasn't changed since the review above, so its five bugs stand.

### What I tried

I drove the built page in Chromium, and looked where the first review didn't.

- Entries that are left half done, refused or corrected, and then Undo, Open, Save, a drag or a scroll.
- Dragging and moving rows by the keys, sorted tables, pastes with blank lines, and copying within Fields.
- Twenty awkward names, such as `=1+2`, `007` and `12-34`, exported as CSV and opened again. All came back.
- Going Back to the page after another tab had replaced the farm. It showed the new one.
- The drawn areas of the hills and holes against the unit table, in each year of the rotating example with a
  deductible. They agreed to within half a percent.
- The best worst year on six farms of 40 to 200 fields, against a separate random search. That did better just
  once, by $1,280 in $9.85 million, and there the page had said that something safer may exist.
- 200 fields over 50 years with every amount near its limit, and printing up to 200 fields or 50 years.

### Bugs, worst first

Bugs 1 to 3 start from Olsen.csv above, arranged by crop, with 25% for a whole crop.

**1. Correcting a refused cell in Fields overwrites the whole row with old details, even another client's.**

- Input: in Fields, type `$9.50` in North's price, and press Enter. It's refused, and the cell stays open.
  Open this file as Berg.csv, agree to replace Olsen, and arrange it at 25%. Creek's price cell is open, and
  says `$9.50`. Change that to 4, and press Enter.

      Field,Crop,Location,Acres,Guarantee,Price,Premium,2023,2024,2025,2026
      Creek,Oats,River,640,90,4,12,95,100,92,98
      Hill,Oats,River,320,90,4,12,80,100,92,98

- Right: Berg is unchanged, since only a price was entered, and it was 4 already. Premiums are $34,560.
- Seen: Creek, 640 acres of oats, becomes Olsen's North, 100 acres of wheat, with Creek's yields. Premiums are
  $17,520. That's saved with no notice.
- It happens within one farm too. With `$9.50` refused, select North in the outline, and add Oats to it at a
  premium of 12. Then correct the price to 9.5. North's wheat loses its Land, so the same 100 acres are insured
  under both crops every year, and premiums go from $24,000 to $28,800.
- It also brings back a change that was undone. Set North's acres to 500, have a price refused, press Undo,
  and correct the price. The acres are 500 again.

**2. In Yields, a new yield can be joined to the old one, which makes it about a hundred times too large.**

- Input: type 46 in North in 2025, and press Enter. Click South in 2025, which says 34. Type 36, and press Enter.
- Right: South has 36, and pooling is $3,200 worse. One click and typing replaces any other cell, and README.md
  says that typing and pasting in the yields do what they would in a spreadsheet.
- Seen: South has 3634, which is saved with no notice. The verdict says "The farm breaks even."
- In the last row, it needs no second click. Type 22.25 in East in 2025, and press Enter. It's refused, and the
  cell goes back to 20. Type 22.3, and press Enter. East has 2022.3, and payouts are $17,600 where they should
  be $29,150. Typing 25, Enter, 22, Enter there gives 2522.
- Pasting one cell that says 50, and then one that says 48 in its place, gives 5048.

**3. In Yields, Escape doesn't cancel what was typed.**

- Input: click North in 2024, which says 39. Type 12, press Escape, and then press Tab.
- Right: North keeps 39, as it would in a spreadsheet.
- Seen: 12 is saved.

**4. Printing Compare leaves the latest years out of "Payouts, year by year".**

- Input: a farm with the 25 years from 2002 to 2026, and two wheat fields like North and South that yield 30 and
  44 in each. Go to Compare, and print on Letter paper.
- Right: the table has all 25 years, as the verdict above it does, or says that it doesn't.
- Seen: it ends at 2021, and looks complete. 2022 to 2026 are on no page. Twenty years fitted, and 22 didn't.

### For the owner to decide

- **Add a crop can insure the same acres twice.** Its form calls Land optional. Clear it while adding Oats to
  North at a premium of 12, and the oats are a separate 100 acres, so premiums go from $24,000 to $28,800. Changing
  it does the same, once North has a Land. The page says only that 4 yields are missing. Should that form fix the Land?
- **Rows that are repeated in a CSV file count twice.** Olsen.csv with its three rows pasted in again opens as six
  fields, with no warning, and its payouts double. Should the page name fields that are exactly alike?
- **Arrange starts from discounts of 0.** Press Arrange on Olsen and accept the form as it comes. The 25% is gone,
  and pooling saves $0. The form says that it replaces the branches, but doesn't mention their discounts.
- **Two levels can look alike.** Olsen has one location, so its crop level is called "By crop and location,
  level 1". At 1366 wide that's cut to "By crop and location, l…", just under "By crop and location", and the
  two returns differ by $4,000.
