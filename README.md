# Two Quotes Made Comparable

One vendor quotes a lump sum with exclusions, and the other thirty lines and a monthly fee. This page maps both onto one list of needs, prices in what each leaves out, and says which is really cheaper, or what to ask before anyone can tell.

It runs in the browser, with no server. It's written in Stet, whose pages are experimental, and it has only been tried in Chromium.

## Using it

A first visit shows a made-up example. Press **Start your own**, and work through the steps. The verdict above them follows each change.

1. **Needs.** List everything that you'll have to pay for.
2. **Quotes.** Type or paste each vendor's lines, and pick the needs that each one covers. A line's form also takes a fee's rise and stop, and how long each need is covered.
3. **Gaps.** Give a low and a high estimate for each need that a quote leaves out, or stops covering before the term ends. A button can fill in the other vendor's price.
4. **Side by side.** See the smallest groups that can be compared like for like.
5. **Over time.** See who would win a shorter or a longer contract.
6. **Questions.** See what's likeliest to change the winner, and at what price it would. Each vendor's questions can be copied without your estimates, though those decide which are asked and in what order.

The browser keeps one comparison. **Save** and **Open** keep others in files, and Open takes one of up to 500 KB, which is several thousand lines. Save warns you of one that's larger. The last 200 changes can be undone, until the page is reloaded, or another tab makes one. The browser asks before you reload or close the page with a line's form open, or with a paste or a field that isn't saved yet. A line's form won't save if another tab has meanwhile changed or removed that line, or renamed or removed one of its needs.

## The rules, and what's proved

The rules are in site/src/rules, which has no vars or views. These are proved for every comparison, whenever the calculation returns.

| Rule | What's proved | File |
|-|-|-|
| Every quoted cent is counted exactly once | A line costs exactly the sum of its bills, with their rises and up to its stop, whatever it covers and for how long. A quote's own total is the sum of its lines over the term, however many needs each covers. Each line and each need is in exactly one of the map's groups, and their subtotals add up to the summary's total for that vendor. | billing, quote, cost, groups, arrange |
| A bundle is never divided | On the map, a line's group has every need that the line covers, and a line that covers none is never grouped with a need. No group's needs could be split without dividing a line. | groups, arrange |
| No month of a need is free | On every term, a gap is exactly the months that none of the vendor's lines covers, by the rules under "Cover that runs out". It adds your low and your high for that vendor, which are above zero, just as many times as it takes to pay for all those months. With no estimate, it leaves the range with no upper end. A need adds nothing exactly when it's covered to the term's end, which takes a connected line whose price is 0 or more. | sheet, cost |
| A price for later months never makes an earlier month free | A month that counts as covered would still be covered if every such price that starts after it were taken away. Saving or removing a line is refused exactly when it would leave such a price with no cover in the month before, and then nothing changes. None of the months that a refusal names would have had cover. That the form marks such a price and keeps its start, and how a refusal is shown, are only tested. | later_prices, sheet |
| There's no winner while the ranges overlap | Once there's a need and a line from each quote, a winner is named exactly when its highest total is below the other's lowest. It then costs less, whatever each gap comes to within its estimate. A group's two subtotals are compared by the same rule. | verdict |

These are proved too, as far as the last column says.

| Subject | What's proved | What's only tested |
|-|-|-|
| The saving (cost) | It runs from the least to the most that the two ranges could differ by. | That it's given the winner's range and the loser's. |
| Other terms (timeline) | Over time lists each length of contract once, with the verdict that it would get as your term. | The chart. |
| Questions (questions, tipping, answers) | The prices at which a question says that the winner would change are right to the cent, for an answer of 0 or more that's paid as the question says and covers just that gap. So is the verdict that it gives without an extra line, or on another term. | Which questions are asked, their order and wording, what's copied for a vendor, and that "Enter their price" saves such an answer. |
| The other vendor's price (their_price, quote) | It's exactly what the rules under "Using the other vendor's price" give, to the cent, and there's none in just the cases listed there. It never comes from a bundle, or from a quote that leaves a month of the need uncovered. | That the button shows when there's a price, saves it for that gap alone, resets the fields, and takes one Undo. |
| Editing (sheet, quote, answers) | Adding, changing or removing a line, a need or an estimate does just that unless it's refused, and leaves the rest as it was. Moving a need loses nothing. No two needs or lines share an id. Where cover has run out, "It's already in a line…" makes that line cover the months that are left, and keeps its price, its other needs and their cover. | That picking a need for a line keeps its other needs and how long they're covered; where a moved need lands; reading typed amounts, rises and months; and that each form asks for the right change. |
| Currencies (amounts, preview) | A typed sum is never taken if it has one of the page's signs or codes that doesn't fit the comparison's currency. A row marked "Another currency" is never ticked. | Which currencies each sign fits; that a sum which fits is taken; refusing "A$" in a sum that also has "CA$"; which rows are marked; and that each form uses the comparison's currency. |
| Pasting (pasted, preview, sheet) | A marked row is ticked only if you tick it. The lines to add are exactly those of the ticked rows, for that vendor, and every other row that isn't blank is counted as left out. Each is added once, as it was read, and no other line changes. | How a row is read, which rows are marked, that a tick follows its row as the text changes, and that the tick boxes and the Add button pass on the right things. |
| A paste's totals (preview) | A way of billing gets a warning exactly when it has an unticked total, and the lines to add match none of them. The warning has their sum and the last of those totals, which always differ. | Which rows look like totals, and that the warning is drawn once, in sight, and doesn't stop Add. |

**These are only tested too:** saving, files, undo and two tabs at once; a need that's typed but not picked; a press that comes while you're typing; that the page hands the open comparison and its term to the rules; and all that's drawn, including the lists of each vendor's lines and gaps. Page tests read the figures, bars, wires and bands back, and compare them with sums worked out by hand. For generated comparisons, they add up the map and compare it with the summary and its verdict. The totals are also compared with a plain model that pays month by month.

**These are checked as the page runs:** a saved comparison or a file is refused if its ids clash, an estimate is free or upside down, or a price, a rise, a stop, a last month of cover or the term is out of range, if a one-time line rises or stops, or if a price for later months has no cover before it. So is a file whose ids have nearly run out. A sum that overflowed would stop the calculation, and not give a wrong figure. It isn't proved that a calculation always returns.

Nothing can check that you've connected the lines correctly, or that your estimates are good.

## Decisions where the brief is silent

- Ranges that only touch count as overlapping, so a tie has no winner.
- An estimate's low has to be above zero. If a vendor includes something at no charge, connect it to one of their lines, or add a line for 0.
- A quote with an unpriced gap can't win. It can lose, if it already costs more without that gap. If it's exactly level without it, it doesn't lose until the gap has an estimate.
- A need is a gap whether the vendor excludes it or just doesn't mention it. Any connected line but a discount covers all of it for as long as its cover lasts, so make two needs of one that's only covered in part.
- A discount, which is any line below zero, is grouped with the needs that it's connected to, but never closes a gap. A buy-back that includes the work needs a line for 0 too.
- A line that covers no need, such as delivery or a discount, still counts, and is shown apart.
- A quarter or a year that has begun is paid in full. A fee can start after some free months.
- A typed amount that could be two sums, such as "$100 $200", is refused.
- A need's whole name, in any case, counts as picked when you save a line's form or leave a Covers cell. The form refuses any other text there, and the cell clears it, so neither adds a need. Escape there only clears what you've typed, and picks nothing.
- A click or a tap does its job even if you're still typing in a field. The field is saved first, as one change, so Undo takes that back, and Redo is left with nothing to redo. "Put it back" restores what you removed, and then saves the field.
- Escape is Cancel, so it throws away a paste or a line's form without asking. An estimate that's refused, or only half typed, is dropped when you go to another step.
- Terms run from 1 to 120 months, and a price is under ten billion. There's no tax or discounting, and no inflation but a fee's own rise, and changing the currency converts nothing.
- Questions are ranked by a rule, and not by probabilities. First come unpriced gaps; then gaps where a price within your estimate would settle it; then dropping an unconnected line, or a term within a year of yours; then the widest other estimates; and last the long shots.

## Fees that rise or stop

A fee is a monthly, quarterly or yearly line, and only a fee can rise or stop. Blank means that it doesn't. A fee that you make one-time loses both.

- **A rise** is from 0 to 25% a year, with up to two decimals. The first bill is the price that you typed. After that bill's month, the price rises at each of months 13, 25, 37 and so on. Each rise is on the last price, rounded to the cent, with halves away from zero. A bill has the price of its first month.
- **A stop** is a last month, from 1 to 120 and later than the free months. No bill begins after it, and a period that has begun is still paid in full.

## Cover that runs out

For each need that a line covers, you can give a last month, from 1 to 120, or say "for good". That never changes the line's cost. Cover starts at month 1, and includes free months, except in a price for later months.

- Where you don't say, a fee covers the need until the month that it stops, even if its last period runs on, or for good if it never stops.
- Where you don't say, a one-time line is passed over, since a setup charge mustn't hide the end of a service. If the vendor has only such lines for the need, it's covered for good.
- Among a vendor's lines, the latest end counts. A discount neither gives cover nor ends it.
- If you disconnect a need from a line, what you said about its cover goes too.

If the cover ends before the term does, the remaining months are a gap, which uses your estimate for that need and vendor. Over time judges and draws each term with that term's own gaps, and its legend says from which month a quote has no upper end.

- A recurring estimate is paid only for those months, with its periods counted from the first of them. A one-time estimate counts in full. Estimates don't rise.
- The gap and its question name the months, and its tipping prices are for those months alone. A need that was never covered names none. Needs, and the hint of what the other vendor charges, say when a cover ends within the term.
- "They've given a price" starts a fee with the covered months free, or a one-time line that covers the need until the term's last month. It follows how you say that the line is paid.
- "It's already in a line…" makes the chosen line cover the need until the term's last month. For a need that had no cover at all, it only connects the line, so a fee that stops leaves the later months as a gap.

A rise, a stop or a last month outside these limits is refused with a reason, and so is a file that has one.

## A price for later months

When a cover runs out, a price that you enter by "They've given a price" or "Enter their price" is only for the later months. The page can't know what the earlier ones cost. So it refuses any change that would leave one of them with no other cover, and names those months and that line. You can change or remove that line first.

- Such a fee starts after its free months. If you lower them, it's a price for those months too, and you can raise them only as far as other lines cover.
- Such a one-time price keeps its first month. To move that, remove the line and enter the price again. A line keeps its start if you change how it's paid.
- This goes for every need that you connect to the line, and whatever the term. Removing a need is never refused.
- Other cover is one of the same vendor's fees, or a one-time line whose cover you've stated, even if it's for 0. A discount doesn't count.

**This has a limit.** A fee that you add yourself still covers its free months, and so does a price for a need that had no cover at all. Comparisons that were saved before this rule don't say which prices were for later months, so they open as they did, and those prices still cover the earlier months. Remove such a line and enter the price again to protect it.

After a firm one-time price for later months, Over time and Questions still use the gap's old estimate for longer terms.

## Using the other vendor's price

A gap's button, such as "Use Birch's price", sets your estimate from the other vendor's lines for that need, discounts included.

- If those lines are all billed alike, and none has free months, a rise or a stop, the low and the high are both the sum of their prices, billed the same way.
- Otherwise the estimate is monthly. It's their bills that begin in the gap's months, with a one-time line billed in month 1, divided by the number of those months. The low is rounded down to the cent, and the high up.

It replaces your saved estimate and whatever you'd typed in its fields. It changes nothing else, and one Undo takes it back. A field that you're still typing in is saved first, as it is whenever you leave it, so Undo goes back to that. From then on it's an ordinary estimate, which you can edit, and which doesn't follow later changes to their quote or the term.

Where the other vendor has a fee and a prepaid one-time line, the button leaves that line out of a gap that starts after month 1.

There's no button where there's no price to use:

- Both vendors leave the need out.
- The other vendor's cover ends before the term does. Their bills buy nothing after that, so using them would make the later months free. A fee that stops does count if the need stays covered, by that line or another.
- One of their lines for the need, even a discount, is also connected to another need. A bundle is never divided, and its whole price isn't this need's.
- The low would be zero or less, since a gap is never free.
- The high would be ten billion or more.

## Currencies

A comparison has one currency, and the page can't convert another. A plain "$" fits USD, CAD and AUD. Each of US$, CA$, A$, €, £, ₹ and the seven codes fits only its own currency. An amount with no sign or code fits any, and if it has several, all must fit.

A typed price, low or high that doesn't fit is refused, and nothing changes. If you then change the currency, a refused estimate's fields go back to what's saved.

A pasted row whose price doesn't fit is shown as written, and marked "Another currency". It can't be ticked, and isn't taken for a total. Only a sign or code that's read as part of the price matters:

- One that's on the price or after it, or just before it in a word or a cell of its own. So in USD, "Duty CAD $300" is refused, but "CAD drawings $500" and "Drawings in CAD: $500" aren't.
- One that ends the description, if the price has no other, as in "Freight€ 850", or a cell "Freight EUR" and then a cell "850".

## Pasting a quote

Each row is read as a description, a price, which is its last number, and perhaps a period. One that can't be read that way, such as "Extras" or "Labor $90/hour", is marked "No clear price", and can't be ticked. So is a "discount" or a "rebate" that has no minus or brackets. The sentence under the preview counts every row that won't be added, whatever the reason. A row keeps the tick that you gave it while you correct the others.

A row looks like a total, and starts unticked, if its description has one of these as a whole word: total, totals, subtotal, subtotals, balance, due or payable. So does one whose price is exactly the sum of two or more rows above it that are billed alike, back to the top or to a marked row such as a heading. Tick it if it's a real line, such as "Total care pack".

A row in doubt starts unticked, and shows how it was read and why it's held back. If you tick it, it's added as shown. A row is in doubt when any of these is true:

- Besides its price, it has another sum with a currency sign or code. The one exception is a one-time row whose last three numbers are a quantity, a unit price and exactly their product, in that order. A spreadsheet cell such as "8 $390", which is read as $8,390, is held back too.
- Its price comes straight after an "x", "×" or "@" that stands alone or follows a number. Or its description has "per" before anything but a period, except in "as per", or a slash before user, seat, device or unit.
- It names two different periods, or one that it wasn't read at, as "Support [monthly] $85" does. One-time ("once", "one-off") counts as a period, but the year in "3 year warranty" doesn't.
- It names a rate that the page can't bill: hourly, daily, weekly or fortnightly; per hour (hr), day, week (wk) or fortnight; or a period with bi, semi or twice before it, with or without a hyphen or space.
- Its description has a period with half or a count before it, as in "six-monthly" or "12 monthly payments"; a word between "every" or "per" and the period, as in "every 3 months"; or p.a., p/m, pcm or per mth. A count is any whole number from 2 to 120, in digits or in English words, and it's one word here even if it's "twenty-four". So "Office 365 monthly" and "One monthly fee" aren't in doubt.
- It could be a charge or a credit. Either it was read as a charge, but has a minus in the cell before, or says credit, refund, less, deduct, deduction, reduction, trade-in or buy-back. Or its price is in brackets, and it says none of those, nor discount or rebate. That minus is - or −, alone in its cell or beside a currency sign, and a cell that's blank or has only a currency sign may come between it and the price.
- The paste has a currency sign or code somewhere, and this row's price has no sign, no code and no decimals.

"Each" and "every" before a period mean "per", and so does a slash, or the "a" in "once a week" and "twice a year". "Per annum" means yearly. Upper and lower case are alike. The signs are $, €, £ and ₹, and the codes are those of the page's seven currencies, as whole words.

**The ticked rows are checked against the vendor's totals.** A total here is a row that's marked "Looks like a total" and is unticked. For each way of billing that has one, the page adds up all the ticked rows that are billed that way, above or below it, and no rows come to 0. If none of those totals is exactly that sum, a warning beside Add gives the sum and the last of them. It follows each tick and each change to the text, but never changes a tick or stops Add. A paste with no total isn't checked, and a total that mixes periods may warn needlessly.

**These rules can't catch everything,** so compare the sums under the preview with the vendor's. These still come up ticked:

- A total in other words, such as "Sum", "Net amount", "Contract price" or "Carried forward", if it repeats a single line, comes before its lines, or isn't exactly their sum.
- A reduction in other words that has no minus or brackets, such as "Goodwill $250".
- A quote number or a year in a paste with no currency signs, and a number such as "Version 2.1" in any paste.
- A quantity that isn't followed by an x and then the price, as in "8 access points $390" or "2 x switch $390".
- A second sum with no sign or code, as in "Setup 500 plus $50/month", or one that comes before three numbers that multiply out. A lone sign or code midway between two numbers is taken as the second's, which suits "Office 365 USD 300" but not "Setup 500 USD 50".
- A count that's over 120, as in "180 monthly payments $45", or that isn't straight before its period, as in "12 equal monthly payments $85".
- A period in other words, in another language, or only in a heading such as "Monthly charges".
- A word that isn't meant as a period, as in "Annual report design $3,000", which is read as yearly.
- An option or an exclusion that has a price.
- A price whose currency is only named elsewhere, as in a heading or in "Freight (EUR) 850.00", or isn't written with one of the page's signs or codes, as in "Freight JPY 850".
- `Support⇥12⇥$85/mo`, with ⇥ for a tab, which loses its quantity.
- `Freight⇥2⇥€425.00⇥850.00` and "Freight AU$ 850", as US dollars.
- "Deductions $250" and "Loyalty − $ 250", as charges, and "Credit card terminal ($450)", as a credit.

## Working on it

    stet run --watch                 # serves the page, and shows each change
    stet prove --thorough
    stet test --thorough --scripts   # some tests need Chromium
    stet release                     # writes the site to site/dist

In site/src, rules/ has the sums, state.stet has the saved comparison and its history, presses.stet keeps a press from missing while a field is typed in, and views/ has each part of the page with its styles and tests.

The page uses Stet's look, data_table, sortable, undo, uploads, icons, dialog, toasts, tabs, menus, tooltips, shortcuts and MultiSelect. It leaves out these:

- **data_table for the side-by-side map,** since a lump sum faces many lines, and the two sides share no rows.
- **data_table's grid,** since its cell cursor would compete for the keys with the picker in each row, and pasted quotes need a preview.
- **panes,** since the steps are shown one at a time.
