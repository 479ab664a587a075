# Fields Insured Together

This page helps a crop insurance adviser show a farmer what pooling fields gives up. Fields that are
insured together, as one *unit*, get a discount on their premiums. But a good harvest on one of them then
cancels a claim on another. The page replays the farm's past harvests to show whether the discount was
worth that, and finds the units that would have served the farm best.

It runs in the browser with no server. It's written in Stet, whose pages are experimental, and it has
been tried only in Chromium.

    stet run --watch    # serves it at http://127.0.0.1:8080
    stet test           # runs the tests, which need Node 22.15 or later and Chromium
    stet prove          # proves the claims
    stet release        # writes the site to site/dist

## A worked example

The Olsens have three fields, which are in [samples/Olsen.csv](samples/Olsen.csv). The guarantee and each
year's yield are in bushels an acre, the price is in dollars a bushel, and the premium is in dollars an acre.

    Field,Crop,Location,Acres,Guarantee,Price,Premium,2023,2024,2025,2026
    North,Wheat,Home,100,40,8,20,30,39,45,25
    South,Wheat,Home,100,40,8,20,44,42,34,40
    East,Canola,Home,100,30,15,30,33,31,20,30

1. Run `stet run --watch`, and go to http://127.0.0.1:8080. A first visit shows a made-up farm.
2. Press **Open**, and choose samples/Olsen.csv. The page asks how to arrange the fields.
3. Leave the order as "By crop, then by location", enter 25 as the discount for a whole crop, and press
   **Arrange fields**. The outline now has two units, Wheat and Canola, and **Replay** gives the verdict:

   > Over 4 harvests, pooling would have saved $4,000 in premiums and canceled $8,000 in claims. That’s
   > $4,000 worse than insuring each field alone.

4. Click 2023 in the chart to see why. North fell 10 bushels an acre short of its guarantee, which is a loss
   of $8,000, and is drawn as a hole. South's surplus of $3,200 is a hill inside the same fence. The hill
   goes into the hole first, so Wheat is paid only $4,800.
5. Press **Compare** for the best plans. The best return, which is payouts less premiums, is +$12,600, with
   all 3 fields alone. The best worst year is an income of $103,000 in 2025, with Wheat pooled and 1 field
   alone. The last table shows that Wheat would need a discount of 50% to break even.
6. Press **Use** beside the best return. The outline changes to that plan, and every field stands alone.

## The rules that must always hold

1. Every field belongs to exactly one unit, which is the highest marked branch above it, or else itself.
2. A surplus offsets losses only inside its own unit.
3. A unit's losses in a year are exactly its payout, what was canceled and what the deductible took. None of
   the three is ever negative.
4. With guarantees and prices unchanged, merging units never increases any year's payout.
5. Raising the deductible never raises a payout, and never changes a premium.
6. In any year, a unit with fewer than two yields costs and pays exactly what its fields would alone.
7. What's left out counts for nothing. A field that isn't insured in a year adds nothing to that year's money
   or acres, and a year that isn't replayed changes no figure.
8. No piece of land is insured twice in one year, and a crop that's added to it isn't insured in a year when
   it wasn't farmed.
9. An entry changes only what was entered, on the farm that it was entered for. Unless it's taken back, it's
   saved as it was given, or else the page says that it wasn't.

[What's proved](#whats-proved) says how sure each of these is.

## Using it with your own farm

- **The outline** nests fields in branches. Switch on a branch to mark it as one unit, and select it to set
  its discount. Regroup rows by dragging, or by Alt, Shift and an arrow key, or use Arrange to sort them by
  crop and location. Select the farm's top row to set its deductible.
- **Replay** shows what was paid, what was canceled and any deductible in each year. Pick a year, or play
  them all. Its landscape and its table of units have just what was insured that year. Each unit has a
  signpost with its name and those amounts, and if they can't all be read at once, the landscape scrolls
  sideways and says so. A field's name and amount are shown whole, or else left to its tooltip.
- **Compare** puts every level of the outline beside the two best plans, which may mix levels. It also gives
  the discount that each branch needs to break even.
- **Fields** and **Yields** take typed numbers, or blocks pasted from a spreadsheet. A block is accepted or
  refused as a whole.
- **Open** takes a saved farm or a CSV file. A column of yields needs just its year as a heading, and the
  page names any column that it leaves out. A saved farm's marks for anything that isn't in its outline are
  dropped.
- **The Farm menu** saves a farm to a file. Do that for each client, since the browser keeps one farm at a
  time. The page asks before it replaces any farm but an untouched example or an untouched new one.

### A farm that rotates crops or buys land

Give each piece of land one field for each crop that it grows, all with the same **Land**. Capitals and spaces
don't count in a Land, so "NW 12" is "nw12". A field with no Land is its own piece, whatever its name.

In Yields, fill in just the crop that was grown each year, and leave the others blank. A dash means "not grown
that year", so put one in all of a land's fields for the years before it was yours. Here North alternates
wheat and canola, and East was bought in 2025. The Farm menu has
[a larger example](site/src/rules/rotating_example.csv).

    Field,Crop,Location,Acres,Guarantee,Price,Premium,Land,2023,2024,2025,2026
    North,Wheat,Home,100,40,8,20,North,38,,50,
    North,Canola,Home,100,30,15,30,North,,36,,20
    East,Wheat,Home,200,40,8,20,,-,-,32,38

The page reads each piece of land in each year this way.

| If | Then |
|-|-|
| one field has a yield | only that field is insured, and the other blanks are gray |
| every field has a dash | the land wasn't farmed |
| none has a yield, and just one is blank | that one is insured, and its yield is missing |
| none has a yield, and several are blank | the crop is unknown, none is insured, and each blank has a question mark |
| two fields would have a yield | the change or the file is refused |

So if you know a year's crop but not its yield, leave that one blank and put a dash in the others. To move a
yield to another crop, clear it first, or paste both cells at once.

The quickest way to give land another crop is to select its field and press **Add a crop**. The new field goes
just after the first one with its crop and location, or else directly under the farm. Any new field whose
Land is in use starts with a dash in each year when that land wasn't farmed. Changing a field's Land later
adds no dashes.

### Typing and taking it back

- In Yields, typing replaces a yield after a click, Enter or a paste, and a paste is entered at once. To
  change just one digit, press the left or right arrow first. Ctrl+Z or Escape takes back typing that isn't
  yet entered. Otherwise the keys for Undo and Redo do what the buttons do.
- However you leave a cell whose entry is refused, a notice names its field and its column, and the cell goes
  back to what's saved. In Fields, Enter and Tab keep it open to be corrected, and Escape takes it back.
- When a farm is opened, or another tab changes the farm at all, any open form closes and any typing that
  isn't entered is dropped. The page says so.
- The browser asks before you leave with a form open, or with typing or a change that isn't saved.

## How the figures are worked out

**The years.** A year is replayed only if at least half of the pieces of land that were farmed have a yield in
it, whatever their acres, and at least one does. A yield of 0 counts, and land whose crop is unknown was
farmed. If a year that's left out has some yields, they're kept and saved, and the page names it and says why.
If no year qualifies, the page says what's needed and gives no verdict.

Every year is replayed with today's acres, guarantees, prices and premiums. A missing yield counts as exactly
the guarantee, and pays its full premium. For the years that are replayed, the page says how many yields are
missing, and names each land whose crop is unknown.

**Payouts.** Crops are pooled by their value in dollars, and a field's guarantee and harvest are each rounded
to a whole dollar. Each year, the deductible comes off each field's loss, so a loss that's no larger claims
nothing. The unit's surpluses then cancel the claims that are left, and the rest is paid.

A farm has one deductible for every year and every plan, in whole dollars from 0 to 1,000,000. It's saved with
the farm and survives Arrange. It's 0 for a new farm, the examples, older saved farms and CSV files.

**Premiums.** A unit gets its own branch's discount and no other, and a field that stands alone gets none. In
each year, the discount comes off only the premiums of the unit's fields that have a yield, and only if at
least two have one. So premiums can differ by year. A field's premium is rounded to a whole dollar, and so is
a unit's discounted premium, once a year. A branch with one field keeps its discount for when it gains
another, and says so when it's selected.

**Comparing plans.** Income is the crop's value and the payouts, less the premiums. The worst year has the
least income per insured acre, compared exactly, and is the earliest on a tie. If the replayed years' acres
differ, it's shown in dollars an acre, beside its whole income. "Units" counts every field's unit, even one
that has nothing insured in some years. The discount that a branch needs is the least, to a tenth of a
percent, at which its rounded premiums save as much as it cancels.

Neither best plan marks a branch that saves no premium. So to rule out a unit that no insurer sells, set its
discount to 0. It's still in the levels, and can still be switched on.

## Limits

- A farm can have 200 fields, 50 years and 6 levels. Each crop on a piece of land is one field.
- The search for the best worst year may stop early, as it can with some dozens of branches. The page
  then says that something safer may exist.
- The deductible is per field, since merging must never raise a payout. So the page can understate a policy
  with one deductible per unit, in a year when several of a unit's fields have a loss.
- The farm is in the browser's local storage, so a browser that's killed may lose its last minute of changes.
- If the saved farm can't be read, the page says so, shows the example and offers what was saved as a file.
  Download it at once, since making a change or opening another farm replaces it without asking.
- Pasted cells take a point as a decimal point, so 1.200 is never read as twelve hundred. In a file with
  semicolons between its cells, such a number is refused, since it may be in thousands.
- A CSV column headed Land is always read as Land. Rename one that means something else, such as "owned".
- A CSV file doesn't carry the deductible.

These are known faults and traps, and no test guards against them.

- Print cuts off long yields, and so does the screen when there are many years.
- Beyond about twenty years, print drops the latest ones from Compare's table of payouts.
- Fields can say "Changed 2 cells" for a paste that it refused.
- Add a crop suggests the field's name as its Land, which can join two pieces of land that have one name.
- In Add a crop, clearing the Land, or changing one that the field already has, makes the crop separate acres.
- In a tab-separated file, 1.200 is read as 1.2.
- A file's "1,280" is refused, with a message about decimal places.
- Rows that are repeated in a file count twice.
- Arrange starts from discounts of 0, and drops the old branches' discounts.
- On a farm with one location, two of Compare's levels look alike.

## What's proved

These hold for every outline, yield, discount and deductible, whenever the page gives an answer. They're
about the calculations and edits in site/src/rules. Reading what's typed, pasted or opened is only tested.
So is giving those rules the right farm and field, and drawing their answers.

**The rules that must always hold**

- Rules 1 to 6 are proved.
- Rule 7 is proved for a field that isn't insured. That a year which is left out changes no figure is only
  tested.
- The first half of rule 8 is proved for a farm that passes the checks below. For the second, it's proved that
  a new field which shares its Land has a dash in just the years when all the other fields on it have one, and
  is blank in the rest. Any other new field is all blank. That the forms give it an unused id is only tested,
  and so is which spellings count as the same Land.
- Of rule 9, it's proved that editing some of a field's details keeps the others, and its yields and dashes,
  and changes no other field. The rest is only tested, including that the edited details get their values.

**Each year's figures**

- Which years are replayed, and which field is insured on each piece of land, are just as described above.
  Every other year that has a yield is listed as left out. With no Land and no dashes, every field is insured
  in every year.
- A field's guarantee, harvest and premium are right to the nearest dollar, and its surplus or loss is
  within a dollar of acres × (yield − guarantee) × price.
- A unit is paid just the amount by which its fields together fell short, less what the deductible takes off
  their losses. With a deductible of 0, that's the whole amount. No more is canceled than its own surpluses.
- Only a field with a loss bears the deductible, and at most once a year. It leaves the same amount with the
  farmer however the farm is marked.
- A unit's discount is its own branch's, and comes off just the premiums that qualify, to the nearest dollar.
  It never raises a premium or makes it negative.
- A unit's income is its crop's value, topped up to its guarantee less what the deductible took, minus its
  premium. A year's figures are the sums of its units', and the totals are the sums over the years.
- Every year that's replayed has some insured acres. The worst year is the right one, and its dollars an acre
  are right to the nearest cent.

**The verdict and the best plans**

- What's called canceled is the payout with every field alone less the payout as marked, in each year
  and in total. What's saved is the difference in premiums. Neither is negative, and the verdict's
  "better" or "worse" figure is the whole difference in return.
- A plan's premiums, payouts and incomes are just what the farm would have with that plan's marks.
- No marking returns more than the best-return plan, on a farm that passes the checks below.
- Whenever the page says that no marking has a better worst year, that's so. The search is proved to
  miss nothing, and that the plan does as well as the search reckoned is checked on every call.
- A branch that saves no premium stays out of both plans, even on a tie or when the search runs out of steps.
- Each branch that's listed has the right savings and canceled claims. At the discount that it needs, or
  more, it saves at least as much as it cancels. At any smaller discount, it saves less than it cancels.

**Changing the outline**

- Moving, ungrouping, arranging, renaming a branch and setting a discount keep just the same fields,
  with their figures unchanged. None is lost or repeated. Adding or removing a field changes only that one.
- Adding a crop to a field changes no other field. That the field itself keeps its yields and details is
  only tested.
- Arrange keeps the years and the farm's own name, discount and deductible, and marks just the outer
  branches. It gives each new branch the discount that was asked for.

## What's checked as it runs

Each check is proved to catch what it says here, and no change can be saved without it.

- A change or a file is refused if anything would be in the outline twice, the years would be out of
  order or repeated, there would be too many fields or years, or a piece of land would have two yields in
  a year.
- No farm is kept with a mark for something that isn't in its outline, so a new id is never marked.
- A change is refused if it would lose a field, other than the one that's being removed. Opening
  another farm is the only exception. This check goes by ids, so it wouldn't notice a lost yield.
- Another farm is opened only in place of one that was found untouched, or of the very one that the
  person agreed to replace. Which farms count as untouched is only tested. A saved farm that can't be read
  isn't protected, since the page shows the untouched example in its place.

Undo and Redo bring back earlier farms without checking them again. The page tests check the open farm
after every event.

## What's only tested

Besides what's named above, tests cover the following. They don't cover printing.

- Page tests work the controls, and read back the figures, tables and drawings. They compare those with small
  farms that were worked out by hand, and they follow the worked example.
- Whole rotating farms and their best plans are compared with a plain model of the rules, with a deductible
  and without. So are where a moved or ungrouped row lands, the names and discounts that branches keep, the
  cells that a pasted block changes, and which fields Arrange puts together.
- On small outlines, the search for the best worst year finishes, and is compared with trying every marking.
  When it runs out of steps, it offers nothing less safe than a level.
- Tests check which branches each level marks, the units that a plan lists and counts, and that every branch
  with fields is listed. They check the count of missing yields and the list of unknown crops too.
- A year's landscape and table of units leave out nothing that was insured, and no heading says that a loss
  was all paid or all canceled when it wasn't.
- A fair change or file is accepted. One that's too deep, or has too large an id or a deductible that's out
  of range, is refused. A refusal of two yields names the land, the year and both fields.
- An added crop lands where it should, and the selected field gets the right Land.
- A file reads back as it was written, and one that was saved before there were Lands or deductibles still
  opens. Each column of a sheet is read or named as left out.
- Clicks, typing, pasting, Tab, Escape, Undo and Redo in Yields agree with a plain model of a spreadsheet.
  Ctrl+Z in one text box doesn't change another, and the browser asks before unsaved work is left.
- The landscape of forty fields in four units fits a window 1366 wide with no label cut off. The years have
  columns of one width, the premium's line is clear of the amounts, and Tab reaches every tooltip.

## The code

site/src/rules has the rules, with no page in them. Start at unit.stet and outline.stet. land.stet and
cover.stet settle which fields are insured each year. farm.stet is the type that's saved, and farm/ has its
years, its replay, its checks and the theorems about it. editing.stet, editing/ and harvests.stet change a
farm, and proofs/ has the longer lemmas.

The files in site/src hold the page's state, and site/src/views draws it. store.stet keeps the open farm.
Read entries.stet before you add a text box or a form, since it says how an entry begins, is saved, is refused
and is dropped. The page tests share the helpers in pages.tests.

The page uses Stet's look, tree_view, data_table and its grid, undo, uploads, icons, and the dialog,
toasts, tabs, menus, tooltips, shortcuts and combobox widgets. It leaves these out:

- **data_table's grid, for yields.** It edits only a record's named fields, and the years vary. So the
  yields are inputs in a plain data_table.
- **panes.** The results scroll as one page, and stack under the outline on a phone.
- **sortable.** The only thing to reorder is the tree, which tree_view moves.
