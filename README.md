# Fields Insured Together

A page that shows a farmer what pooling fields into insurance units gives up. It replays past
harvests, and draws each year as land: a surplus is a hill, a loss is a hole, and hills fill holes
inside a unit's fence before insurance pays for what's left.

It runs in the browser with no server, and opens on a made-up farm. It's written in Stet, whose pages
are experimental. It has been tried only in Chromium.

    stet run --watch    # serves it at http://127.0.0.1:8080
    stet test           # runs the tests, which need Node 22.15 or later and Chromium
    stet prove          # proves the claims
    stet release        # writes the site to site/dist

## Using it

- **The outline** nests fields in branches. Switch on a branch to insure it as one unit, and select
  it to set its discount. Drag rows to regroup them, or use Arrange to sort them by crop and location.
- **Replay** shows what was paid and what was canceled in each year. Pick a year, or play them all.
- **Compare** puts every level of the outline side by side. It finds the mix of levels with the best
  return and the one with the best worst year, and the discount that each branch needs to break even.
- **Fields** and **Yields** take typed numbers, or blocks pasted from a spreadsheet.
- **Open** takes a saved farm, or a CSV file like [the example's](site/src/rules/example.csv). The
  browser keeps one farm at a time, so save each client's to a file from the Farm menu.

## The rules

1. Every field belongs to exactly one unit: the highest marked branch above it, or else itself.
2. A surplus offsets losses only inside its own unit.
3. A payout is never negative.
4. With guarantees and prices unchanged, merging units never increases any year's payout.

The brief leaves the rest open, and the page decides it this way.

- Every year is replayed with today's acres, guarantees, prices and premiums.
- A field's guarantee, harvest and premium are each rounded to a whole dollar, and so is a unit's
  discounted premium. Crops are pooled by their value in dollars.
- A unit gets its own branch's discount, and no other. A field that stands alone gets none. Arrange
  gives none to a branch with one field, though you can.
- A blank yield counts as exactly the guarantee, and the page says how many there are. A year with no
  yields at all is left out.
- Return is payouts less premiums. The worst year is the one with the least income, which is the
  crop's value and the payouts, less the premiums.
- Any branch can be a unit. The page doesn't know which units a real insurer would allow.
- A farm can have 200 fields, 50 years and 6 levels.

## What's proved

These hold for every outline, yield and discount. They're about the code in site/src/rules, and about
calls that finish.

- Dividing an outline into units leaves no field out and repeats none.
- A unit is paid the amount by which its own fields together fell short, and a year's payout is the
  sum of those. A unit's payout is never negative or more than its losses, and no more is canceled
  than its own surpluses.
- Two units never pay more together than apart, and marking more branches never raises a year's payout.
- A field's surplus or loss is within a dollar of acres × (yield − guarantee) × price.
- A discount never raises a premium or makes it negative.
- The search for the best return gives units that cover every field, and that no marking of the
  outline beats. Turning those units into marks, and adding up the return that's shown, are only tested.

## What's only tested

- The search for the best worst year is compared with trying every marking of small random outlines.
  On a very large outline it can run out of steps, and then the page says that something safer may exist.
- Moving and arranging lose no field. That no field is in the outline twice is checked on every change
  and every file.
- Which discount a unit gets, a year's income, the break-even discounts, the levels and their names,
  and reading and writing files.
- All that's drawn. Page tests read back the figures, tables and drawings, and compare them with a
  small farm that was worked out by hand.

## The code

site/src/rules has the rules, with no page in them. Start at unit.stet and outline.stet. The files in
site/src hold the page's state, and site/src/views draws it.

The page uses Stet's look, tree_view, data_table and its grid, undo, uploads, icons, and the dialog,
toasts, tabs, menus, tooltips, shortcuts and combobox widgets. It leaves these out:

- **data_table's grid, for yields.** It edits only a record's named fields, and the years vary. So the
  yields are inputs in a plain data_table.
- **panes.** The results scroll as one page, and stack under the outline on a phone.
- **sortable.** The only thing to reorder is the tree, which tree_view moves.
