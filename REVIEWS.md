# Reviews

## 2027-01-08, at 9cd41eb

Three bugs: two in pasting, and one missed press. None is in a proved rule. All were seen in the released page in Chromium, in USD over 36 months. `⇥` is a tab.

### Bugs, worst first

**1. A pasted "Five-yearly" price is ticked as a yearly fee, with no warning.**

- Input: the need is Install, and Birch charges $4,000 for it. Paste these rows for Ash, press Add, and connect the first to Install.

      Install $2,000
      Five-yearly inspection $850

- Right answer: the second row starts unticked, marked "Unclear period". README.md holds back "a period with half or a count before it", and "Four-yearly" and "5-yearly" are held back. Paid once in the term, it would make Ash $2,850, and the winner.
- What it did: the row is ticked as "$850 a year", with no mark. Ash is $4,550, and "Birch is cheaper". "Ten-yearly test $850", "Nine-monthly service $85", "Eighteen-monthly service $85", "Ten monthly payments $85" and "72 monthly payments $85" come up ticked too.

**2. A pasted price with a minus in the cell before it is ticked as a charge, with no warning.**

- Input: as above, but Birch charges $2,100, and the paste is this.

      Install⇥$2,000
      Loyalty⇥-⇥$250

- Right answer: the second row starts unticked, marked "Charge or credit?". README.md holds back a row that "was read as a charge, but has a minus in the cell before", and `Loyalty⇥-$⇥250.00` is held back. As a credit, it would make Ash $1,750, and the winner.
- What it did: the row is ticked as "Loyalty", $250, with no mark, and the minus isn't in the preview. Ash is $2,250, and "Birch is cheaper". `Loyalty⇥−⇥$250` (a true minus sign), `Loyalty⇥$-⇥250.00` and `Loyalty⇥-⇥$⇥250.00` are ticked as charges too.

**3. The first press after typing an estimate often does nothing.** Nothing is lost, and a second press works.

- Input: the needs are Install and Support. Ash charges $20,000 for Install, and Birch $15,000, with $1,200 a year for Support. On Gaps, type a low of 100 and a high of 200. Without pressing Enter, click the "Questions" tab at 1280 × 900, or tap "They've given a price" on a 390 × 844 touch screen.
- Right answer: the estimate is saved, and the step or the form opens, as it does if you press Enter first.
- What it did: the estimate is saved, and nothing opens. At 360 pixels, "It's already in a line…" and "Next: Side by side" miss too, even with only a low typed. "Use Birch's price" never missed.

### For the owner to decide

Each of these follows README.md or the ticket, but could hurt a buyer.

- **Should "Use Birch's price" count what was prepaid?** Ash charges $20,000 and covers Support until month 12. Birch charges $15,000, and for Support, $9,000 once for three years and $10 a month. The button sets $10 a month, so two years of Support add $240, and "Ash saves you $4,120". With two thirds of the $9,000, Birch would win. The hint beside it says that Birch charges $9,360.
- **Should a fee that stops have the button?** With Birch's Support at $250 a month until month 24, there's none. The ticket would average it, and README.md says why it doesn't.
- **Should a refused estimate be dropped in silence?** With $1,000 to $2,000 saved for Ash's Support, and Birch's at $250 a month, type a low of 9,000 and click "Side by side". The low and its refusal go, and Ash still wins on the old estimate.
- **Should a setup charge alone cover a service for good?** If Birch's only line for Support is "Onboarding", $600 once, Birch "leaves out nothing" and can win.
- **Are the pasted rows that README.md says "still come up ticked" acceptable?** They do come up so. The costliest are "Support $85" under the heading "Monthly charges", which is paid once, and `Support⇥12⇥$85/mo`, which loses its quantity. "Freight AU$ 850" and "Freight C$ 850" are taken as US dollars.
- **Should Open take all that Save writes?** A comparison of 8,000 lines is saved with a warning, and its 550 KB file is then refused.

### Tried, with nothing found

- 839 random comparisons against a separate month-by-month model, with rises, stops, free months, cover, discounts and the largest prices. The totals, the map's sum, the winner on all 120 terms, which gaps have the button, and 423 presses of it all agreed.
- Saving, replacing and reopening; Undo; two tabs; full storage; and files that are cut short, doubled, empty or out of range.
- About 190 pastes written by hand, and 24,000 random rows, with no panic.
- 4,300 lines with 200 needs, and a paste of 3,000 rows. Nothing took over 2 seconds.
- Gaps and the step tabs at widths from 320 to 900 pixels.

## 2027-01-08, second review, at 7510ef4

One small bug, and none in the sums. The code is the same as in the review above, so its findings aren't repeated. All was seen in the released page in Chromium.

Unless it says otherwise, each case is in USD over 36 months, and the needs are Install and Support. Ash charges $20,000 for Install. Birch charges $15,000 for Install, and $250 a month for Support, which makes $24,000.

### Bug

**"Put it back" puts nothing back if a field is still being typed in, and the offer then goes.**

- Input: Ash's Support has an estimate of $200 to $300 a month, so Birch is cheaper. On Needs, remove Support. Type "Fitting" over the name Install, and without pressing Enter, press "Put it back".
- Right answer: Support and its estimate come back, and Birch is cheaper again. The button was showing when it was pressed, and it does that if nothing has been typed.
- What it did: the new name is saved and the message closes, but Support stays removed, and "Ash is cheaper". There's no second press, as there is in bug 3 above. Undo twice gets it back, but takes the new name away too. It's the same on a touch screen, and for a removed line while the title or a vendor's name is being typed.

### For the owner to decide

README.md allows each of these, or is silent. The first three can name the wrong winner with no warning.

- **Should a price for months 13 to 36 also cover the months before them?** Let Ash's line cover Support until month 12. Press "They've given a price", and enter $150 a month. Now correct that 12 to 3, or disconnect Support from the first line. Ash still "leaves out nothing", and "saves you $400", though nobody pays for months 4 to 12, or 1 to 12. At $150 each, Birch would win. README.md says that cover includes free months, but it was the page that filled in those 12, and SPEC.md says that an excluded need is never free.
- **Should "Save line" drop a need that's typed but not picked?** Estimate Ash's Support at $100 a month. Add a line for Ash at $3,000, type "Support" under "Needs that it covers", and click "Save line" without pressing Enter. The line covers nothing, so both it and the estimate count: Ash is $26,600, and "Birch is cheaper". With Enter, Ash is $23,000 and wins. In the table, "Support" and then Tab leaves the word standing in the Covers cell, unconnected.
- **Should Over time use an estimate that can't be seen, and that a firm price has disproved?** Let Ash's line cover Support until month 12, and estimate months 13 to 36 at $2,000 to $3,000, one time. Then enter their price, $7,000. Gaps is now empty, but Questions says "On a contract of 61 to 120 months, Ash wins". That takes the old $2,000 to $3,000 as the price of up to seven more years, where two years cost $7,000.
- **Should these pasted rows come up ticked, with no mark?**
  - `Monthly support⇥12⇥85.00⇥1,020.00` is $1,020 a month, twelve times too much. With dollar signs, it's held back.
  - `Freight⇥2⇥€425.00⇥850.00` is $850.
  - "Deductions $250" and "Service credits $250" are charges, though "Deduction $250" is held back. "Credit card terminal ($450)" is a credit.
  - "12 equal monthly payments $85" and "12 x monthly payments $85" never stop. They're close to bug 1 above.

### Tried, with nothing found

- Questions and the map's groups, on 300 random comparisons against a separate model. All 1,018 questions agreed in order, wording and tipping prices. So did 208 answers given through "Enter their price", at a tipping price or a cent past it, and 47 copies for a vendor.
- Double clicks on Remove, Save line and Add; Ctrl+Z inside a dialog; Escape in a picker; Save straight after typing; dragging a need; and editing a sorted table.
- A tab that was frozen, or left and reached again by Back, while another changed the comparison.
- Amounts under nine browser languages, 22 odd typed amounts, and names with markup, Hebrew or only digits. Odd names came back whole from Save and Open.
- Quotes, a line's form and Over time at 360 pixels. The chart's labels lose part of their first letter at "CHF 1,500,000", but no digit.

One thing is unsettled. With a title of 245 bytes or more, Save gave no file and no message. A plain download link with a 300-letter name failed too, so it may be only the headless browser.
