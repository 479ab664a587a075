# Fields Insured Together

A page that shows a farmer what pooling fields into insurance units gives up. It replays past
harvests, and draws each year as land: a surplus is a hill, a loss is a hole, and hills fill holes
inside a unit's fence before insurance pays for what's left.

It runs in the browser with no server, and opens on a made-up farm. It's written in Stet, whose pages
are experimental. It has been tried only in Chromium.

    stet run --watch    # serves it at http://127.0.0.1:8080
    stet test           # runs the tests, which need Node 22.15 or later and Chromium
    stet prove          # proves the claims
    stet release        # writes the site to site/dist

## Using it

- **The outline** nests fields in branches. Switch on a branch to insure it as one unit, and select
  it to set its discount. Regroup rows by dragging, or by Alt, Shift and an arrow key, or use Arrange to
  sort them by crop and location. Select the farm's top row to set its deductible.
- **Replay** shows what was paid, what was canceled and any deductible in each year. Pick a year, or play
  them all. In the landscape, each unit has a signpost with its name and those amounts. If they can't
  all be read at once, it scrolls sideways and says so. A field's name and amount are shown whole, or
  else left to its tooltip. The landscape and the table of units have just what was insured that year.
- **Compare** puts every level of the outline side by side. It finds the mix of levels with the best
  return and the one with the best worst year, and the discount that each branch needs to break even.
- **Fields** and **Yields** take typed numbers, or blocks pasted from a spreadsheet. A block is accepted or
  refused as a whole. In Yields, a blank is gray if its land grew another crop, and has a question mark if
  the crop is unknown.
- In Yields, typing replaces a yield after a click, Enter or a paste, and a paste is entered at once. To
  change just one digit, press the left or right arrow first. Ctrl+Z or Escape takes back typing that isn't
  yet entered. Otherwise the keys for Undo and Redo do what the buttons do.
- However you leave a cell whose entry is refused, a notice names its field and its column, and the cell goes
  back to what's saved. In Fields, Enter and Tab keep it open to be corrected, and Escape takes it back.
- **Open** takes a saved farm, or a CSV file like [the example's](site/src/rules/example.csv). A column
  of yields needs just its year as a heading, and the page names any column that it leaves out. Between
  semicolons, a number such as 1.200 is refused, since it may be in thousands. A saved farm's marks for
  anything that isn't in its outline are dropped.
- The browser keeps one farm at a time, so save each client's to a file from the Farm menu. The page asks
  before it replaces any farm but an untouched example or an untouched new one. The browser asks before
  you leave with a form open, or with typing or a change that isn't saved. If the saved farm can't be
  read, the page says so and offers it as a file, until the next change.
- When a farm is opened, or another tab changes the farm at all, any open form closes and any typing that
  isn't entered is dropped. The page says so.

### A farm that rotates crops or buys land

Give each piece of land one field for each crop that it grows, all with the same **Land**. The quickest way
is to select a field and press **Add a crop**. Then in Yields, fill in just the crop that was grown each year,
and leave the others blank. Put a dash in all of a land's fields for the years before it was yours.
A new crop goes just after the first field with its crop and location, or else directly under the farm.
It starts with a dash in each year when the land that it joins wasn't farmed, and so does any new field whose
Land is in use. Changing a field's Land later adds no dashes.

    Field,Crop,Location,Acres,Guarantee,Price,Premium,Land,2023,2024,2025,2026
    North,Wheat,Home,100,40,8,20,North,38,,50,
    North,Canola,Home,100,30,15,30,North,,36,,20
    East,Wheat,Home,200,40,8,20,,-,-,32,38

Here North alternates wheat and canola, and East was bought in 2025. If you know a year's crop but not its
yield, leave that one blank and put a dash in the others. To move a yield to another crop, clear it first, or
paste both cells at once. The Farm menu has [a larger example](site/src/rules/rotating_example.csv).

## The rules

1. Every field belongs to exactly one unit: the highest marked branch above it, or else itself.
2. A surplus offsets losses only inside its own unit.
3. A payout is never negative.
4. With guarantees and prices unchanged, merging units never increases any year's payout.
5. In any year, a unit with fewer than two yields costs and pays exactly what its fields would alone.
6. A year that's left out changes no figure.
7. No piece of land is insured twice in one year.
8. A field that isn't insured in a year adds nothing to that year's money or acres.
9. A farm with no Land and no dashes has the same figures as before the page had either.
10. With a deductible of 0, every figure is as it was before the page had one.
11. Raising the deductible never raises a payout, and never changes a premium.
12. A unit's losses in a year are exactly its payout, what was canceled and its Deductible, added together.
13. An entry changes only what was entered, on the farm that it was entered for.
14. Whatever is entered is saved as it was given, or the page says that it wasn't, unless it's taken back.
15. A crop that's added to a piece of land isn't insured in a year when that land wasn't farmed.

The page does the rest this way.

- Every year is replayed with today's acres, guarantees, prices and premiums.
- A field's guarantee, harvest and premium are each rounded to a whole dollar, and so is a unit's
  discounted premium, once a year. Crops are pooled by their value in dollars.
- A unit gets its own branch's discount, and no other. A field that stands alone gets none.
- In each year, the discount comes off only the premiums of the unit's fields that have a yield, and only
  if at least two have one. So premiums can differ by year.
- A branch with one field keeps its discount for when it gains another, and says so when it's selected.
- Fields with the same Land are one piece of land under different crops. Capitals and spaces don't
  count, so "NW 12" is "nw12". A field with no Land is its own piece, whatever its name.
- A dash in place of a yield means "not grown that year". In each year, on each piece of land:

  | If | Then |
  |-|-|
  | one field has a yield | only that field is insured |
  | every field has a dash | the land wasn't farmed |
  | none has a yield, and just one is blank | that one is insured, and its yield is missing |
  | none has a yield, and several are blank | the crop is unknown, and none is insured |
  | two fields would have a yield | the change or the file is refused |

- A missing yield counts as exactly the guarantee and pays its full premium. For the years that are
  replayed, the page says how many there are, and names each land whose crop is unknown.
- A year is replayed only if at least half of the pieces of land that were farmed have a yield in it,
  whatever their acres, and at least one does. A yield of 0 counts, and land whose crop is unknown was
  farmed. If a year that's left out has some yields, they're kept and saved, and the page names it and
  says why. If no year qualifies, the page says what's needed and gives no verdict.
- A farm has one deductible for every year and every plan, in whole dollars from 0 to 1,000,000. It's saved
  with the farm and survives Arrange. It's 0 for a new farm, the examples, older saved farms and CSV files.
- Each year, the deductible comes off each field's loss, so a loss that's no larger claims nothing. The
  unit's surpluses then offset the claims that are left, and the rest is paid. So what's canceled is still
  just what pooling gives up, and the deductible leaves the same with the farmer in every plan.
- "Units" counts every field's unit, even one that has nothing insured in some years.
- Return is payouts less premiums. Income is the crop's value and the payouts, less the premiums.
- The worst year has the least income per insured acre, compared exactly, and is the earliest on a tie.
  If the replayed years' acres differ, it's shown in dollars an acre, beside its whole income.
- The discount that a branch needs is the least, to a tenth of a percent, at which its rounded premiums
  save as much as it cancels.
- Neither best plan marks a branch that saves no premium. So the adviser rules out a unit that no insurer
  sells by setting its discount to 0. It's still in the levels, and can still be switched on.

## Limits

- A farm can have 200 fields, 50 years and 6 levels. Each crop on a piece of land is one field.
- The farm is in the browser's local storage, so a browser that's killed may lose its last minute of changes.
- The search for the best worst year may stop early, as it can with some dozens of branches. The page
  then says that something safer may exist.
- Pasted cells take a point as a decimal point, so 1.200 is never read as twelve hundred.
- A CSV column headed Land is always read as Land. Rename one that means something else, such as "owned".
- A CSV file doesn't carry the deductible.
- The deductible is per field, since merging must never raise a payout. So the page can understate a policy
  with one deductible per unit, in a year when several of a unit's fields have a loss.

## What's proved

These hold for every outline, yield, discount and deductible, whenever the page gives an answer. They're
about the calculations and edits in site/src/rules. Reading what's typed, pasted or opened is only tested.
So is giving those rules the right farm and field, and drawing their answers.

**Land**

Which spellings count as the same Land is only tested.

- In each year, the field that's insured on a piece of land is the one with a yield, or else its only
  blank. The land's other fields count as not grown that year, and nothing else about the farm changes.
- No piece of land is insured twice in one year, on a farm that passes the checks below.
- A year's acres, crop value and losses are the sums over just the fields that are insured, and its premium
  is no more than theirs. A field that isn't insured changes none of its unit's figures.
- With no Land and no dashes, every field is insured in every year. A year is then replayed if at least half
  of the fields have a yield, and the worst year is the one with the least income.

**Units**

- Every field is in exactly one unit, which is the highest marked branch above it, or else itself.
- A unit gets its own branch's discount, and a field that stands alone gets none. In a year when at least
  two of its fields have a yield, the discount takes off its share of just their premiums, to the nearest
  dollar. It never raises a premium or makes it negative, and a missing yield always pays in full.
- In any year, a unit with fewer than two yields costs and pays exactly what its fields would alone.
- A field's guarantee, harvest and premium are right to the nearest dollar, and its surplus or loss is
  within a dollar of acres × (yield − guarantee) × price.
- A unit is paid the amount by which its own fields together fell short, less what the deductible takes
  off their losses. Its payout is never negative or more than its losses, and no more is canceled than its
  own surpluses.
- Two units never pay more together than apart, and marking more branches never raises a year's payout.

**The deductible**

- A field claims just what it lost beyond the deductible. Only a field with a loss bears the deductible,
  and at most once a year. A unit that fell short by no more than the deductible is paid nothing.
- A unit's losses in a year are exactly its payout, what was canceled and its Deductible, and none of the
  three is negative. The farm's Deductible in a year is the same however it's marked.
- However the farm is marked, raising the deductible never raises a year's payout, and changes neither
  its premium nor its losses.
- With a deductible of 0, nothing is deducted, and each unit is paid all that it fell short by, as before.

**Years and totals**

- The years that are replayed are just those in which at least half of the pieces of land that were farmed
  have a yield, and at least one does. Every other year that has a yield is listed as left out.
- A year's crop value, payout and premium are the sums of its units', and the totals are the sums over the
  years.
- A unit's income is its crop's value, topped up to its guarantee less its Deductible, minus its premium. A
  year's income is the sum of its units'.
- Every year that's replayed has some insured acres. The worst has exactly the least income per acre, and
  is the earliest of any that tie. Its dollars an acre are right to the nearest cent.
- What's called canceled is the payout with every field alone less the payout as marked, in each year
  and in total. What's saved is the difference in premiums. Neither is negative, and the verdict's
  "better" or "worse" figure is the whole difference in return.

**Comparing**

- A plan's premiums, payouts and incomes are just what the farm would have with that plan's marks.
- No marking returns more than the best-return plan, on a farm that passes the checks below.
- Whenever the page says that no marking has a better worst year, that's so. The search is proved to
  miss nothing, and that the plan does as well as the search reckoned is checked on every call.
- Neither best plan marks a branch that saves no premium, even on a tie or when the search runs out of steps.
- Each branch that's listed has the right savings and canceled claims. At the discount that it needs, or
  more, it saves at least as much as it cancels. At any smaller discount, it saves less than it cancels.

**Changing the outline**

- Moving, ungrouping, arranging, renaming a branch and setting a discount keep just the same fields,
  with their figures unchanged. None is lost or repeated. Adding or removing a field changes only that one.
- Editing some of a field's details keeps the others, and its yields and dashes, and changes no other field.
  That the edited ones get the values that were entered is only tested.
- Adding a crop to a field changes no other field. That the field itself keeps its yields and details is
  only tested.
- A new field that shares its Land has a dash in just the years when all the other fields on it have one, and
  is blank in the rest. Any other new field is all blank. That the forms give it an unused id is only tested.
- Arrange keeps the years and the farm's own name, discount and deductible, and marks just the outer
  branches. It gives each new branch the discount that was asked for.

## What's checked as it runs

Each check is proved to catch what it says here, and no change can be saved without it.

- A change or a file is refused if anything would be in the outline twice, the years would be out of
  order or repeated, there would be too many fields or years, or a piece of land would have two yields in
  a year.
- No farm is kept with a mark for something that isn't in its outline, so a new id is never marked.
- A change is refused if it would lose a field, other than the one that's being removed. Opening
  another farm is the only exception. This check goes by ids, so it wouldn't notice a lost yield.
- Another farm is opened only in place of one that was found untouched, or of the very one that the
  person agreed to replace. Which farms count as untouched is only tested. A saved farm that can't be read
  isn't protected, since the page shows the untouched example in its place.

Undo and Redo bring back earlier farms without checking them again. The page tests check the open farm
after every event.

## What's only tested

- That a fair change or file is accepted, and that one which is too deep or has too large an id is refused.
- That a change does what was asked. Where a moved or ungrouped row lands, and that branches keep their
  names and discounts, are compared with a plain model. So are the cells that a pasted block changes,
  and which fields Arrange puts together.
- That the search for the best worst year finishes on small outlines, where it's compared with trying
  every marking. When it runs out of steps, it offers nothing less safe than a level.
- That a year which is left out changes no figure. Which years are replayed is proved.
- Which branches each level marks, the levels' names, the units that a plan lists and counts, that every
  branch with fields is listed, the count of missing yields and the list of unknown crops.
- That a year's landscape and table of units leave out nothing that was insured.
- That whole rotating farms and their best plans agree with a plain model of the rules, with a deductible
  and without. What a refusal of two yields names, where an added crop lands and which Land the selected
  field gets.
- That a file reads back as it was written, with its real marks, Lands, dashes and deductible, that one saved
  before there were Lands or deductibles still opens, and that each column of a sheet is read or named as
  left out.
- That a deductible is refused unless it's whole dollars from 0 to 1,000,000, and that no heading says that a
  loss was all paid or all canceled when it wasn't.
- That clicks, typing, pasting, Escape, Undo and Redo in the yields agree with a plain model of a spreadsheet,
  and that Ctrl+Z in one text box doesn't change another.
- That nothing half entered is saved in another farm, and that a refused cell is named however it's left.
- That the browser asks before unsaved work is left, and that Tab reaches every tooltip.
- That forty fields in four units fit a window 1366 wide with no label cut off, that the years have
  columns of one width, and that the premium's line is clear of the amounts.
- All that's drawn, and what each control does, including Use. Page tests read back the figures, tables
  and drawings, and compare them with a small farm that was worked out by hand.

## The code

site/src/rules has the rules, with no page in them. Start at unit.stet and outline.stet. land.stet and
cover.stet settle which fields are insured each year, and the proofs/ folder has the longer lemmas.
The files in site/src hold the page's state, and site/src/views draws it.

The page uses Stet's look, tree_view, data_table and its grid, undo, uploads, icons, and the dialog,
toasts, tabs, menus, tooltips, shortcuts and combobox widgets. It leaves these out:

- **data_table's grid, for yields.** It edits only a record's named fields, and the years vary. So the
  yields are inputs in a plain data_table.
- **panes.** The results scroll as one page, and stack under the outline on a phone.
- **sortable.** The only thing to reorder is the tree, which tree_view moves.
