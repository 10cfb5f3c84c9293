# Two Quotes Made Comparable

This page is for a buyer who has two quotes that are hard to compare. One vendor may quote a lump sum with exclusions, and the other thirty lines and a monthly fee. You connect both to one list of needs, and estimate whatever each leaves out. The page then says which is really cheaper, or what to ask before anyone can tell.

## Start the page

You need the Stet toolchain, and node 22.15 or later. Run this in the project's folder, and then open http://127.0.0.1:8080.

    stet run --watch

The page runs wholly in the browser, and needs no server of its own. Stet's pages are experimental, and this one has only been tried in Chromium.

## Make your first comparison

A first visit shows a made-up example. Here you'll compare two vendors, Ash and Birch, in US dollars over 36 months, which is how a blank page starts.

1. Press **Start your own**.
2. Type `Install` and press **Add need**. Add `Support` in the same way.
3. Press **Next: Quotes**. Where it says "Name this vendor", call the first `Ash` and the second `Birch`.
4. Press **Add a line** for each row below. Fill in the form, type the need under "Needs that it covers", and press **Save line**.

   | Vendor | Description | Price | Paid | Need |
   |-|-|-|-|-|
   | Ash | Fit-out | 20000 | One time | Install |
   | Birch | Fitting | 15000 | One time | Install |
   | Birch | Care plan | 250 | Monthly | Support |

5. Read the verdict at the top, which is "No winner yet". Birch comes to $24,000. Ash is "More than $20,000", because it leaves out Support.
6. Press **Next: Gaps**, and estimate what Support would cost you with Ash. Set Paid to Monthly, type a low of `150` and a high of `200`, and press Enter.

Ash now comes to $25,400 – $27,200, so the verdict is "Birch is cheaper". Birch saves you $1,400 – $3,200, if your estimate holds.

Three more steps explain the verdict. **Side by side** maps the smallest groups that can be compared like for like. **Over time** shows who would win a shorter or a longer contract. **Questions** lists what's likeliest to change the winner, and at what price it would.

## What's proved, and what's only tested

Nothing can check that you've connected the lines correctly, or that your estimates are good. But the following is proved for every comparison, whenever the calculation returns. It isn't proved that it always does. A sum that overflowed would stop it, and not give a wrong figure. The names in brackets are files in site/src/rules.

- **Every quoted cent is counted exactly once** (billing, quote, cost, groups, arrange). A line costs exactly the sum of its bills, with their rises and up to its stop. A quote's own total is the sum of its lines, however many needs each covers. Each line and each need is in exactly one of the map's groups, and their subtotals add up to that vendor's total.
- **A bundle is never divided** (groups, arrange). A line's group has every need that the line is connected to, and a line with no needs is never grouped with one. No group's needs could be split without dividing a line.
- **No month of a need is free** (cover, sheet/gaps, cost). On every term, a gap is exactly the months that none of the vendor's lines covers. It adds your low and your high, which are above zero, just as many times as it takes to pay for those months. With no estimate, it leaves the range with no upper end. A need adds nothing exactly when it's covered to the term's end, which takes a connected line whose price is 0 or more.
- **A price for later months never makes an earlier month free** (later_prices, sheet/later_price_proofs, sheet/editing). A covered month would still be covered without every such price that starts after it. Saving or removing a line is refused exactly when it would leave such a price with no cover in the month before, and then nothing changes. None of the months that a refusal names would have had cover. It's only tested that the form marks such a price and keeps its start, and that a refusal is shown.
- **There's no winner while the ranges overlap** (verdict). Once there's a need and a line from each quote, a winner is named exactly when its highest total is below the other's lowest. It then costs less, whatever each gap comes to within its estimate. A group's two subtotals are compared by the same rule.

These parts are proved as far as the middle column says.

| Part | What's proved | What's only tested |
|-|-|-|
| The saving (cost) | It runs from the least to the most that the two ranges could differ by. | It's given the winner's range and the loser's. |
| Over time (timeline) | It lists each length of contract once, with the verdict that it would get as your term. | The chart is drawn correctly. |
| Questions (questions, tipping, answers) | The prices at which the winner would change are right to the cent, for an answer of 0 or more that's paid as the question says and covers just that gap. So is the verdict without an extra line, or on another term. | The right questions are asked, ordered, worded and copied. "Enter their price" saves such an answer. |
| The other vendor's price (their_price, quote) | It's exactly what its rules below give, and there's none in just the cases that they list. It never comes from a bundle, or from a quote that leaves a month of the need uncovered. | The button shows when there's a price, saves it for that gap alone, resets the fields, and takes one Undo. |
| Editing (sheet/editing, quote, answers) | Adding, changing or removing a line, a need or an estimate does just that, unless it's refused. Moving a need loses nothing. No two needs or lines share an id. Where cover has run out, "It's already in a line…" makes that line cover the months that are left, and keeps its price, its other needs and their cover. | Picking a need keeps a line's other needs and their cover. A moved need lands in the right place. Each form reads its fields correctly, and asks for the right change. |
| Currencies (amounts, preview) | A typed sum is never taken if it has one of the page's signs or codes that doesn't fit. A row marked "Another currency" is never ticked. | Each sign fits the right currencies, and a sum that fits is taken. "A$" is refused in a sum that also has "CA$". The right rows are marked, and each form uses the comparison's currency. |
| Pasting (pasted, preview, sheet/editing) | A marked row is ticked only if you tick it. The lines to add are exactly those of the ticked rows, for that vendor, and every other row that isn't blank is counted as left out. Each is added once, as it was read, and no other line changes. | Each row is read and marked correctly, and keeps its tick as the text changes. The tick boxes and Add pass on the right things. |
| A paste's totals (preview) | A way of billing gets a warning exactly when it has an unticked total, and the lines to add match none of them. The warning has their sum and the last of those totals, which always differ. | The right rows look like totals. The warning is drawn once, in sight, and doesn't stop Add. |

**The page itself is only tested.** That includes all that's drawn, saving, files, Undo, two tabs at once, a need that's typed but not picked, a press that comes while you're typing, and handing the open comparison and its term to the rules. Tests read the figures, bars, wires and bands back, and compare them with sums worked out by hand. For generated comparisons, they add up the map against the verdict, and check the totals against a plain model that pays month by month. One test follows the first comparison above.

**A saved comparison or a file is checked as it's opened.** It's refused if its ids clash, if it breaks a limit below on an estimate, a price, a rise, a stop, a last month of cover or the term, or if a price for later months has no cover before it. So is a file whose ids have nearly run out.

## The rules

### Totals and the winner

- A term runs from 1 to 120 months, and a price is under ten billion. There's no tax or discounting, and no inflation but a fee's own rise.
- A line that covers no need, such as delivery, still counts, and is shown apart.
- Ranges that only touch count as overlapping, so a tie has no winner.
- A quote with an unpriced gap can't win. It loses if it already costs more without that gap, but not if it's exactly level.

### Fees

A fee is a monthly, quarterly or yearly line, and it can start after some free months. A quarter or a year that has begun is paid in full. Only a fee can rise or stop, so one that you make one-time loses both. A blank field means that it doesn't, and a value outside these limits is refused with a reason.

- **A rise** is from 0 to 25% a year, with up to two decimals. The first bill is the price that you typed. After that bill's month, the price rises at each of months 13, 25, 37 and so on. Each rise is on the last price, rounded to the cent, with halves away from zero. A bill has the price of its first month.
- **A stop** is a last month, from 1 to 120 and later than the free months. No bill begins after it.

### Cover

A line covers the whole of each need that it's connected to, so make two needs of one that's only covered in part. Cover starts at month 1 and includes free months, except in a price for later months. It has no effect on the line's cost.

- For each of a line's needs, you can give a last month, from 1 to 120, or say "for good". Disconnecting the need forgets that.
- Where you don't say, a fee covers the need until the month that it stops, even if its last period runs on, or for good if it never stops.
- Where you don't say, a one-time line is passed over, since a setup charge mustn't hide the end of a service. If the vendor has only such lines for the need, it's covered for good.
- Among a vendor's lines, the latest end counts.
- A discount is any line below zero. It's grouped with its needs, but neither gives cover nor ends it. So a buy-back that includes the work needs a line for 0 too.

### Gaps and estimates

A gap is the months of the term in which a quote doesn't cover a need, whether the vendor excludes it, doesn't mention it or stops covering it.

- An estimate belongs to one need and one vendor, and its low has to be above zero. If a vendor includes something at no charge, connect it to one of their lines, or add a line for 0.
- A recurring estimate is paid only for the gap's months, with its periods counted from the first of them. A one-time estimate counts in full. Estimates don't rise.
- An estimate that's refused, or only half typed, is dropped when you go to another step.
- If cover ends within the term, the gap and its question name the months that are left. Needs, and the hint of what the other vendor charges, say when it ends. A need that was never covered names no months.
- "It's already in a line…" makes the chosen line cover the need until the term's last month. For a need that had no cover at all, it only connects the line, so a fee that stops leaves a gap.

### A price for later months

When cover has run out, "They've given a price" and "Enter their price" add a line for just the later months. A fee has the covered months free, and a one-time line covers the need until the term's last month. The page can't know what the earlier months cost, so it refuses any change that would leave one of them with no other cover. It names those months and that line, which you can change or remove first.

- Other cover is one of the same vendor's fees, or a one-time line whose cover you've stated, even if it's for 0.
- The rule holds for every need that you connect to the line, whatever the term. Removing a need is never refused.
- If you lower such a fee's free months, it's a price for those months too. You can raise them only as far as other lines cover.
- Such a line keeps its start if you change how it's paid. To move a one-time price's start, remove the line and enter it again.

This has three limits.

- A fee that you add yourself covers its free months, and so does a price for a need that had no cover at all.
- An older comparison may not record which prices were for later months, so those cover the earlier months too. Remove such a line and enter it again to protect it.
- After a firm one-time price for later months, Over time and Questions still use the gap's old estimate for longer terms.

### The other vendor's price

A gap's button, such as "Use Birch's price", sets your estimate from the other vendor's lines for that need, discounts included. It replaces your estimate and whatever is in its fields, and one Undo takes it back. From then on it's an ordinary estimate, which doesn't follow their quote or the term.

- If those lines are all billed alike, and none has free months, a rise or a stop, the low and the high are both the sum of their prices, billed the same way.
- Otherwise the estimate is monthly. It's their bills that begin in the gap's months, divided by the number of those months. The low is rounded down to the cent, and the high up.
- In that sum, a one-time line is billed in month 1. So where the other vendor has a fee and a prepaid one-time line, the button leaves that line out of a gap that starts after month 1.

There's no button in these cases.

- The other vendor doesn't cover the need to the term's end, since some months would then be free. A fee that stops does count if the need stays covered, by that line or another.
- One of their lines for the need, even a discount, is also connected to another need.
- The low would be zero or less, or the high would be ten billion or more.

### Over time and Questions

- Over time judges and draws each term with that term's own gaps. Its legend says from which month a quote has no upper end.
- Questions are ranked by a rule, and not by probabilities. First come unpriced gaps; then gaps where a price within your estimate would settle it; then dropping an unconnected line, or a term within a year of yours; then the widest other estimates; and last the long shots.
- The prices in a gap's question are for that gap's months alone.
- Each vendor's questions can be copied without your estimates, though those decide which are asked and in what order.

### Amounts and currencies

A comparison has one currency, and changing it converts nothing. A plain "$" fits USD, CAD and AUD. Each of US$, CA$, A$, €, £, ₹ and the seven codes fits only its own currency. An amount with no sign or code fits any, and if it has several, all must fit.

A typed amount is refused if it doesn't fit, or if it could be two sums, such as "$100 $200". If you then change the currency, an estimate that didn't fit goes back to what's saved.

A pasted row whose price doesn't fit is shown as written, and marked "Another currency". It can't be ticked, and isn't taken for a total. A sign or code is the price's in just two cases.

- It's on the price, after it, or just before it in a word or a cell of its own. So in USD, "Duty CAD $300" is refused, but "CAD drawings $500" and "Drawings in CAD: $500" aren't.
- It ends the description, and the price has no other, as in "Freight€ 850", or a cell "Freight EUR" and then a cell "850".

### Pasting a quote

Each row is read as a description, a price, which is its last number, and perhaps a period. One that can't be read that way, such as "Extras" or "Labor $90/hour", is marked "No clear price", and can't be ticked. So is a "discount" or a "rebate" that has no minus or brackets. The sentence under the preview counts every row that won't be added. A row keeps the tick that you gave it while you correct the others.

"Each" and "every" before a period mean "per", and so does a slash, or the "a" in "once a week" and "twice a year". "Per annum" means yearly. Upper and lower case are alike, and a currency's code counts as a whole word.

**A row that looks like a total starts unticked.** Its description has total, totals, subtotal, subtotals, balance, due or payable as a whole word. Or its price is exactly the sum of two or more rows above it that are billed alike, back to the top or to a marked row such as a heading. Tick it if it's a real line, such as "Total care pack".

**The ticked rows are checked against the unticked totals.** For each way of billing that has one, the page adds up all the ticked rows that are billed that way, above or below it, and no rows come to 0. If none of those totals is exactly that sum, a warning beside Add gives the sum and the last of them. It follows each tick and each change to the text, but never changes a tick or stops Add. A paste with no total isn't checked, and a total that mixes periods may warn needlessly.

**A row in doubt starts unticked,** and if you tick it, it's added as shown. It gets the first of these marks that applies.

1. **"Has another sum".** Besides its price, it has a sum with a currency sign or code. The exception is a one-time row whose last three numbers are a quantity, a unit price and exactly their product, in that order. A cell such as "8 $390", which is read as $8,390, gets this mark too.
2. **"May be a unit price".** Its price comes straight after an "x", "×" or "@" that stands alone or follows a number.
3. **"Can't bill at this rate".** It says hourly, daily, weekly or fortnightly; per hour (hr), day, week (wk) or fortnight; or a period with bi, semi or twice before it, with or without a hyphen or space.
4. **"Unclear period".** It names two periods, or one that it wasn't read at, as "Support [monthly] $85" does. One-time ("once", "one-off") counts as a period, but the year in "3 year warranty" doesn't. Or its description has half or a count before a period, as in "six-monthly" or "12 monthly payments"; a word between "every" or "per" and the period, as in "every 3 months"; or p.a., p/m, pcm or per mth. A count is a whole number from 2 to 120, in digits or in English, and even "twenty-four" is one word here. So "Office 365 monthly" and "One monthly fee" aren't in doubt.
5. **"May be a unit price", again.** Its description has "per" before anything but a period, except in "as per", or a slash before user, seat, device or unit.
6. **"Charge or credit?"** It was read as a charge, but has a minus in the cell before, or says credit, refund, less, deduct, deduction, reduction, trade-in or buy-back. Or its price is in brackets, and it says none of those, nor discount or rebate. That minus is - or −, alone in its cell or beside a currency sign, and a cell that's blank or has only a currency sign may come between it and the price.
7. **"No currency sign".** The paste has a currency sign or code somewhere, and this row's price has no sign, no code and no decimals.

**These marks can't catch everything,** so compare the sums under the preview with the vendor's. All of these come up ticked, with ⇥ for a tab.

- A total in other words, such as "Sum", "Net amount", "Contract price" or "Carried forward", is added if it repeats a single line, comes before its lines, or isn't exactly their sum.
- "Goodwill $250", "Deductions $250" and "Loyalty − $ 250" are read as charges, and so is any reduction in other words with no minus or brackets. "Credit card terminal ($450)" is read as a credit.
- A quote number or a year is taken for a price in a paste with no currency signs, and so is "Version 2.1" in any paste.
- A quantity is lost unless an x and then the price follow it, as in "8 access points $390", "2 x switch $390" or `Support⇥12⇥$85/mo`.
- A second sum is lost if it has no sign or code, as in "Setup 500 plus $50/month", or comes before three numbers that multiply out. A lone sign or code midway between two numbers is taken as the second's, which suits "Office 365 USD 300" but not "Setup 500 USD 50".
- A count is missed if it's over 120, as in "180 monthly payments $45", or isn't straight before its period, as in "12 equal monthly payments $85".
- A period is missed if it's in other words, in another language, or only in a heading such as "Monthly charges". "Annual report design $3,000" is read as yearly.
- An option or an exclusion that has a price is read as a line.
- A currency is missed if it's only named elsewhere, as in a heading or "Freight (EUR) 850.00", or isn't one of the page's signs or codes, as in "Freight JPY 850". In USD, `Freight⇥2⇥€425.00⇥850.00` and "Freight AU$ 850" are read as US dollars.

### Typing and pressing

- A need's whole name, in any case, counts as picked when you save a line's form or leave a Covers cell. The form refuses any other text there, and the cell clears it, so neither adds a need. Escape there clears what you've typed, and picks nothing.
- Otherwise Escape is Cancel, and throws away a paste or a line's form without asking.
- A click or a tap does its job even if you're still typing in a field. The field is saved first, as a change of its own, so Undo takes that back, and Redo is left with nothing to redo. "Put it back" restores what you removed, and then saves the field.

### Saving and Undo

- The browser keeps one comparison, and **Save** and **Open** keep others in files. Open takes a file of up to 500 KB, which is several thousand lines, and Save warns you of one that's larger.
- The last 200 changes can be undone, until the page is reloaded or another tab makes one.
- The browser asks before you reload or close the page with a line's form open, or with a paste or a field that isn't saved yet.
- A line's form won't save if another tab has meanwhile changed or removed that line, or renamed or removed one of its needs.

## Working on it

    stet prove --thorough
    stet test --thorough --scripts   # some tests need Chromium
    stet release                     # writes the site to site/dist

The code is in site/src, with its tests beside it.

- rules/ has no vars or views. Start with quote.stet and sheet.stet for the data, and cover.stet for what "covered" means. A paste goes from reading.stet and doubts.stet to pasted.stet and preview.stet. A line's form is read by typed_line.stet, and saved by picks.stet.
- views/ has each part of the page, with its styles.
- state.stet has the saved comparison and its history, and presses.stet settles what happens first when a press comes during typing.
- driver.tests and rules/samples.tests have the helpers that tests share.

The page uses Stet's look, data_table, sortable, undo, uploads, icons, dialog, toasts, tabs, menus, tooltips, shortcuts and MultiSelect. It leaves out three things.

- The side-by-side map isn't a data_table, since a lump sum faces many lines, and the two sides share no rows.
- The quotes don't use data_table's grid, since its cell cursor would compete for the keys with the picker in each row, and pasted quotes need a preview.
- There are no panes, since the steps are shown one at a time.
