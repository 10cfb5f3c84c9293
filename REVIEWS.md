# Reviews

## 2027-01-08, at 9cd41eb

Three bugs: two in pasting, and one missed press. None is in a proved rule. All were seen in the released page in Chromium, in USD over 36 months. `⇥` is a tab.

### Bugs, worst first

**1. A pasted "Five-yearly" price is ticked as a yearly fee, with no warning.**

- Input: the need is Install, and Birch charges $4,000 for it. Paste these rows for Ash, press Add, and connect the first to Install.

      Install $2,000
      Five-yearly inspection $850

- Right answer: the second row starts unticked, marked "Unclear period". README.md holds back "a period with half or a count before it", and "Four-yearly" and "5-yearly" are held back. Paid once in the term, it would make Ash $2,850, and the winner.
- What it did: the row is ticked as "$850 a year", with no mark. Ash is $4,550, and "Birch is cheaper". "Ten-yearly test $850", "Nine-monthly service $85", "Eighteen-monthly service $85", "Ten monthly payments $85" and "72 monthly payments $85" come up ticked too.

**2. A pasted price with a minus in the cell before it is ticked as a charge, with no warning.**

- Input: as above, but Birch charges $2,100, and the paste is this.

      Install⇥$2,000
      Loyalty⇥-⇥$250

- Right answer: the second row starts unticked, marked "Charge or credit?". README.md holds back a row that "was read as a charge, but has a minus in the cell before", and `Loyalty⇥-$⇥250.00` is held back. As a credit, it would make Ash $1,750, and the winner.
- What it did: the row is ticked as "Loyalty", $250, with no mark, and the minus isn't in the preview. Ash is $2,250, and "Birch is cheaper". `Loyalty⇥−⇥$250` (a true minus sign), `Loyalty⇥$-⇥250.00` and `Loyalty⇥-⇥$⇥250.00` are ticked as charges too.

**3. The first press after typing an estimate often does nothing.** Nothing is lost, and a second press works.

- Input: the needs are Install and Support. Ash charges $20,000 for Install, and Birch $15,000, with $1,200 a year for Support. On Gaps, type a low of 100 and a high of 200. Without pressing Enter, click the "Questions" tab at 1280 × 900, or tap "They've given a price" on a 390 × 844 touch screen.
- Right answer: the estimate is saved, and the step or the form opens, as it does if you press Enter first.
- What it did: the estimate is saved, and nothing opens. At 360 pixels, "It's already in a line…" and "Next: Side by side" miss too, even with only a low typed. "Use Birch's price" never missed.

### For the owner to decide

Each of these follows README.md or the ticket, but could hurt a buyer.

- **Should "Use Birch's price" count what was prepaid?** Ash charges $20,000 and covers Support until month 12. Birch charges $15,000, and for Support, $9,000 once for three years and $10 a month. The button sets $10 a month, so two years of Support add $240, and "Ash saves you $4,120". With two thirds of the $9,000, Birch would win. The hint beside it says that Birch charges $9,360.
- **Should a fee that stops have the button?** With Birch's Support at $250 a month until month 24, there's none. The ticket would average it, and README.md says why it doesn't.
- **Should a refused estimate be dropped in silence?** With $1,000 to $2,000 saved for Ash's Support, and Birch's at $250 a month, type a low of 9,000 and click "Side by side". The low and its refusal go, and Ash still wins on the old estimate.
- **Should a setup charge alone cover a service for good?** If Birch's only line for Support is "Onboarding", $600 once, Birch "leaves out nothing" and can win.
- **Are the pasted rows that README.md says "still come up ticked" acceptable?** They do come up so. The costliest are "Support $85" under the heading "Monthly charges", which is paid once, and `Support⇥12⇥$85/mo`, which loses its quantity. "Freight AU$ 850" and "Freight C$ 850" are taken as US dollars.
- **Should Open take all that Save writes?** A comparison of 8,000 lines is saved with a warning, and its 550 KB file is then refused.

### Tried, with nothing found

- 839 random comparisons against a separate month-by-month model, with rises, stops, free months, cover, discounts and the largest prices. The totals, the map's sum, the winner on all 120 terms, which gaps have the button, and 423 presses of it all agreed.
- Saving, replacing and reopening; Undo; two tabs; full storage; and files that are cut short, doubled, empty or out of range.
- About 190 pastes written by hand, and 24,000 random rows, with no panic.
- 4,300 lines with 200 needs, and a paste of 3,000 rows. Nothing took over 2 seconds.
- Gaps and the step tabs at widths from 320 to 900 pixels.
