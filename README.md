# Two Quotes Made Comparable

One vendor quotes a lump sum with exclusions, and the other thirty lines and a monthly fee. This page maps both onto one list of needs, prices in what each leaves out, and says which is really cheaper, or what to ask before anyone can tell.

It runs in the browser, with no server. It's written in Stet, whose pages are experimental, and it has only been tried in Chromium.

## Using it

A first visit shows a made-up example. Press **Start your own**, and work through the steps. The verdict above them follows each change.

1. **Needs.** List everything that you'll have to pay for.
2. **Quotes.** Type or paste each vendor's lines, and pick the needs that each one covers.
3. **Gaps.** Give a low and a high estimate for each need that a quote leaves out.
4. **Side by side.** See the smallest groups that can be compared like for like.
5. **Over time.** See who would win a shorter or a longer contract.
6. **Questions.** See what's likeliest to change the winner, and at what price it would. Each vendor's questions can be copied without your estimates.

The browser keeps one comparison. **Save** and **Open** keep others in files. The last 200 changes can be undone, until the page is reloaded, or another tab makes one.

## The rules, and what's proved

The rules are in site/src/rules, which has no vars or views. These are proved for every comparison, whenever the calculation returns.

| Rule | What's proved | File |
|-|-|-|
| Every quoted cent is counted exactly once | A quote's own total is the sum of its lines over the term, however many needs each covers. Each line and each need is in exactly one group, and the groups add up to the total. | quote, cost, groups |
| A bundle is never divided | A line's group has every need that the line covers. No group's needs could be split without dividing a line. | groups |
| An excluded need is never free | A need that a quote doesn't cover either adds more than zero to both ends of its range, or leaves that range with no upper end. A covered need adds no estimate. | sheet, cost |
| There's no winner while the ranges overlap | Once there's a need and a line from each quote, a winner is named exactly when its highest total is below the other's lowest. It then costs less, whatever each gap comes to within its estimate. | verdict |

It's also proved that a question's tipping prices are exact to the cent, given the two costs that they're worked out from. Finding those costs is only tested.

For a paste, it's proved that a marked row is never ticked unless you tick it, that the lines to add are exactly those of the ticked rows, and that every row that isn't blank is either one of those or counted as left out (pasted, preview). Deciding which rows to mark, that a click changes a tick, and putting the lines into the comparison, are only tested.

**These are only tested:** which questions are asked and in what order; putting the groups in order for the screen; the list of who wins each term; reading typed amounts and pasted lines; editing, saving, files and undo; and all that's drawn. Page tests read the figures, bars, wires and bands back, and compare them with sums worked out by hand.

Nothing can check that you've connected the lines correctly, or that your estimates are good.

## Decisions where the brief is silent

- Ranges that only touch count as overlapping, so a tie has no winner.
- An estimate's low has to be above zero. If a vendor includes something at no charge, connect it to one of their lines, or add a line for 0.
- A quote with an unpriced gap can't win. It can lose, if it already costs more without that gap.
- A need is a gap whether the vendor excludes it or just doesn't mention it. Any connected line covers it in full, so make two needs of one that's partly covered.
- A line that covers no need, such as delivery or a discount, still counts, and is shown apart.
- A quarter or a year that has begun is paid in full. A fee can start after some free months.
- Terms run from 1 to 120 months, and a price is under ten billion. There's no tax, inflation or discounting, and changing the currency converts nothing.
- Questions are ranked by a rule, and not by probabilities. First come unpriced gaps; then gaps where a price within your estimate would settle it; then dropping an unconnected line, or a term within a year of yours; then the widest other estimates; and last the long shots.

## Pasting a quote

Each row is read as a description, a price, which is its last number, and perhaps a period. One that can't be read that way, such as "Extras" or "Labor $90/hour", is marked "No clear price", and can't be ticked. So is a "discount" or a "rebate" that has no minus or brackets. The sentence under the preview counts every row that won't be added, whatever the reason.

A row looks like a total, and starts unticked, if its description has one of these as a whole word: total, totals, subtotal, subtotals, balance, due or payable. Tick it if it's a real line, such as "Total care pack".

A row in doubt starts unticked, and shows how it was read and why it's held back. If you tick it, it's added as shown. A row is in doubt when any of these is true:

- Besides its price, it has another sum with a currency sign or code. The one exception is a one-time row whose last three numbers are a quantity, a unit price and exactly their product, in that order. A spreadsheet cell such as "8 $390", which is read as $8,390, is held back too.
- Its price comes straight after an "x", "×" or "@" that stands alone or follows a number.
- It names two different periods, or one that it wasn't read at, as "Support [monthly] $85" does. One-time ("once", "one-off") counts as a period, but the year in "3 year warranty" doesn't.
- It names a rate that the page can't bill: hourly, daily, weekly or fortnightly; per hour (hr), day, week (wk) or fortnight; or a period with bi, semi or twice before it, with or without a hyphen or space.
- The paste has a currency sign or code somewhere, and this row's price has no sign, no code and no decimals.

"Each" and "every" before a period mean "per", and so does a slash, or the "a" in "once a week" and "twice a year". "Per annum" means yearly. Upper and lower case are alike. The signs are $, €, £ and ₹, and the codes are those of the page's seven currencies, as whole words.

**These rules can't catch everything,** so compare the sums under the preview with the vendor's. These still come up ticked:

- A total in other words, such as "Sum", "Net amount", "Contract price" or "Carried forward", or in another language. No row is checked against the sum of the others.
- A reduction in other words that has no minus or brackets, such as "Credit $250" or "Trade-in $250".
- A quote number or a year in a paste with no currency signs, and a number such as "Version 2.1" in any paste.
- A quantity that isn't followed by an x and then the price, as in "8 access points $390" or "2 x switch $390", and a price per user or per meter.
- A second sum with no sign or code, as in "Setup 500 plus $50/month", or one that comes before three numbers that multiply out. A lone sign or code midway between two numbers is taken as the second's, which suits "Office 365 USD 300" but not "Setup 500 USD 50".
- A period in other words, such as "half-yearly" or "every 3 months", or in another language.

## Working on it

    stet run --watch                 # serves the page, and shows each change
    stet prove --thorough
    stet test --thorough --scripts   # some tests need Chromium
    stet release                     # writes the site to site/dist

In site/src, rules/ has the sums, state.stet has the saved comparison and its history, and views/ has each part of the page with its styles and tests.

The page uses Stet's look, data_table, sortable, undo, uploads, icons, dialog, toasts, tabs, menus, tooltips, shortcuts and MultiSelect. It leaves out these:

- **data_table for the side-by-side map,** since a lump sum faces many lines, and the two sides share no rows.
- **data_table's grid,** since its cell cursor would compete for the keys with the picker in each row, and pasted quotes need a preview.
- **panes,** since the steps are shown one at a time.
