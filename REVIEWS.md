# Reviews

## 2027-01-09, of commit 7273c87

I found no wrong figure. The five bugs below are in entering and printing a farm.

### What I tried

I drove the built page in Chromium, with real key presses, clicks, drags and the clipboard.

- 120 random farms with Lands, dashes, blanks, nested marks and deductibles, against a separate model
  written from README.md. Premiums, payouts and worst years agreed. After Use, both best plans matched
  the best of every possible marking.
- 32 odd CSV files, such as repeated headings, ragged rows, stray quotes, other separators and UTF-16.
  Blocks pasted into both grids, and numbers typed in English, French and German browsers.
- 200 fields over 50 years. Each tab opened in about 0.3 s, and 200 yields typed down a column all landed.
- Undo, replacing a farm and getting it back, two tabs, full storage, a save or a file cut short, and printing.

### Bugs, worst first

Bugs 1, 2, 3 and 5 start from this file, opened as Olsen.csv and arranged by crop, with 25% for a whole crop.

    Field,Crop,Location,Acres,Guarantee,Price,Premium,2023,2024,2025,2026
    North,Wheat,Home,100,40,8,20,30,39,45,25
    South,Wheat,Home,100,40,8,20,44,42,34,40
    East,Canola,Home,100,30,15,30,33,31,20,30

**1. In Yields, Ctrl+Z after a paste keeps the paste, and takes back an earlier yield instead.**

- Input: type 11 in East in 2026, and press Enter. Click North in 2023, and paste two rows of two cells,
  1, 2 and 3, 4. Press Ctrl+Z, and click Replay.
- Right: the paste is undone, and East keeps its 11. Ctrl+Z is the page's Undo, and README.md says that
  typing and pasting in the yields do what they would in a spreadsheet.
- Seen: the four pasted yields stay. The focus jumps to East in 2026, which goes back to 30, and that's
  saved with no notice. Payouts are $147,800, from yields that the person never meant. With nothing typed
  earlier, Ctrl+Z does nothing.

**2. A form that was opened for one client's farm changes another client's.**

- Input: select North, press Add a crop, and leave the form open. In a second tab, open Berg.csv, which is
  the same file with North renamed X. Agree to replace Olsen, and arrange it. Back in the first tab, fill in
  the form for Oats, and press Save field.
- Right: it's refused, or the form closes, since North and its farm have gone. README.md says that adding a
  crop changes no field but the one that was selected.
- Seen: Berg gains Olsen's North (Oats), and Berg's field X, which was never selected, gets the Land
  "North". That's saved with no notice.

**3. In Fields, an entry that isn't valid is dropped without a word if the next click is on a tab.**

- Input: in North's price, which shows $8.00, type `$9.50`. Click Replay. Typing `1,200` in its acres does
  the same.
- Right: the page says that the entry was refused, as it does after Enter, and as it does for a bad
  discount that's left by clicking a tab.
- Seen: Replay opens with no notice, and all its figures still use $8.00. Back in Fields, the typing has
  gone, and there's no message there either.

**4. Print cuts off yields.**

- Input: a farm with twelve years, and an oat field that yields 109.4 in each. Go to Yields, and print on
  Letter paper.
- Right: the paper says 109.4. Nobody can click a printed cell to see the rest.
- Seen: each of those cells says "10…". With twenty years, a yield in pounds such as 1811 prints as "1…".
  With twenty years on a screen 1366 wide, 1936.2 shows as "193…".

**5. Fields says that it changed cells when it refused them.**

- Input: copy two rows that each say A, and paste them into North's Land.
- Right: only the refusal, since A would have two yields in 2023.
- Seen: the refusal is shown as a notice and nothing changes, but the line under the grid says "Changed 2 cells".

### For the owner to decide

Each of these follows README.md, but could hurt a user.

- **Add a crop insures land for the years before it was bought.** Open README.md's rotating file, arrange it
  by crop at 25%, and add canola to East at $30 an acre. East's wheat has dashes in 2023 and 2024, but the new
  crop is blank there. Premiums go from $16,500 to $28,500, and the worst year from 2023 to 2025. The page
  says only that 2 yields are missing. Should a new crop start with a dash where the land wasn't farmed?
- **Add a crop can join two pieces of land that share a name.** It suggests the field's name as the Land.
  Take a North at Home with a yield only in 2023, and a North at River with one only in 2024. Adding a crop to
  each makes them one piece, so each loses a year's premium, with no notice. If both have a yield in one
  year, it's refused.
- **Between tabs, 1.200 is read as 1.2.** A tab-separated file with 1.200 acres, a guarantee of 1.500 and a
  yield of 1.300 opens as 1.2, 1.5 and 1.3, with no warning. Between semicolons, such numbers are refused.
- **A saved farm that can't be read is replaced without asking.** The page warns of it, but Start a new farm
  then overwrites it at once, and Undo brings back only the example.
- **The deductible is per field.** README.md's open question still needs an answer.
