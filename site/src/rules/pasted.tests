import ./amounts { write_amount }
import ./billing { Billing }
import ./currency { Currency }
import ./preview { Choices, preview_of }
import ./samples { Mark }

// What a paste adds if the buyer touches no tick.
fn added(text: Str, currency: Currency = :usd) -> List<(Int, Billing)> {
  preview_of(read_rows(text, :a, ".", currency), Choices()).to_add
    .map(line => (Int(line.price), line.billing))
}

// The rows that are written out below are in US dollars, unless they say otherwise.
fn currency_of(row: Str) -> Currency {
  if row.contains("€") { :eur } else if row.contains("AUD") { :aud } else { :usd }
}

test "a row is a description, a price and perhaps a period" {
  (row, name, price, billing) = each(
    ("96 cable runs  $9,120.00", "96 cable runs", 9_120_00, Billing.once),
    ("Switches\t3\t1,990\t5 970,50 €", "Switches 3 1,990", 5_970_50, Billing.once),
    ("Hosting USD 85/mo.", "Hosting", 85_00, Billing.monthly),
    ("Café license 400 € per year", "Café license", 400_00, Billing.yearly),
    ("Service (quarterly) 120", "Service (quarterly)", 120_00, Billing.quarterly),
    ("Support per month\t60", "Support per month", 60_00, Billing.monthly),
    ("3 year warranty $300", "3 year warranty", 300_00, Billing.once),
    ("Cabling - $250", "Cabling", 250_00, Billing.once),
    ("Discount ($250)", "Discount", -250_00, Billing.once),
    ("Discount -$ 250", "Discount", -250_00, Billing.once),
  )
  expect read_rows(row, :b, ".", currency_of(row))
    == [:priced(Line { side: :b, name, price, billing })]
}

test "a row with no clear price is left unread" {
  row = each(
    "Hardware",
    "1200",
    "Cabling 1 200",
    "Labor $90/hour",
    "Seats $12 per user per month",
    "Seats $12 each per month",
    "Seats $12 each, monthly",
    "Cables $5 each",
    "Tax 20%",
    "Discount - $250",
  )
  expect read_rows("\n{row}\n \n", :a, ".", :usd) == [:unread(row)]
}

test "a total is told from a line" {
  expect read_rows(each("TOTAL: $5", "Sub-total 5", "Amount due 5"), :a, ".", :usd)
    is [:total(_, none)]
}

test "a total is held back by any of its words, whatever marks surround them" {
  name = each("TOTALS", "Balance", "Amount payable", "Subtotals", "Sub-total", "Total", "Now due")
  for written in [name, "**{name}**", "{name}*", "{name}=", "[{name}]", "{name}…", "{name}____"] {
    expect read_rows("{written} $12,000", :a, ".", :usd) is [:total(_, none)]
  }
}

test "a lump sum, or a longer word, isn't taken for a total" {
  name = each("Lump sum", "Load balancer", "Residue removal", "TotalCare plan", "Union dues")
  expect added("{name} $12,000") == [(12_000_00, :once)]
}

test "a discount with no minus isn't added as a charge, whatever marks surround it" {
  name = each("Discount*", "**Discount**", "Volume discounts", "[REBATE]", "Rebates")
  expect added("{name} $250") == []
  expect added("{name} -$250") == [(-250_00, :once)]
}

test "any text can be pasted" (text: Text) {
  expect read_rows("Setup $5\n{text}", :a, ".", :usd) is [:priced(_), ..]
}

test "a row whose period is in doubt isn't added" {
  row = each(
    "Weekly cleaning $150",
    "Cleaning per week $150",
    "Semi-annual maintenance $600",
    "Biannual inspection $300",
    "One-time setup of monthly reporting $500",
    "Annual license, billed monthly $99",
    "Support [monthly] $85",
  )
  expect added(row) == []
}

test "a row with one clear period is added at that period" {
  (row, price, billing) = each(
    ("Support every month $85", 85_00, Billing.monthly),
    ("License per annum $850", 850_00, Billing.yearly),
    ("Monthly fee $450 a month", 450_00, Billing.monthly),
    ("3 year warranty $300", 300_00, Billing.once),
    ("Handover day $1,500", 1_500_00, Billing.once),
    ("Bi-fold doors $900", 900_00, Billing.once),
  )
  expect added(row) == [(price, billing)]
}

// What some words of a description tell a person about how often it's paid.
type Meaning = nothing | period(Billing) | other_rate

fn phrases() -> List<(Text, Meaning)> {
  var all = List<(Text, Meaning)>()
  for (texts, meaning) in [
    ("3 year|for a day|24 hour|bi-fold|semi-detached|combi|each room|twice over", Meaning.nothing),
    ("one-time|one time|once|one-off", Meaning.period(:once)),
    ("monthly|(monthly)|per month|each month|every month|/mo", Meaning.period(:monthly)),
    ("quarterly|per qtr|each quarter", Meaning.period(:quarterly)),
    ("annual|annually|yearly|per annum|every year", Meaning.period(:yearly)),
    ("hourly|daily|weekly|fortnightly|[weekly]|daily*|once a week", Meaning.other_rate),
    ("per hour|per day|per-week|each day|every week|/hour|/hr", Meaning.other_rate),
    ("twice a year|twice per month|twice each quarter|twice/year", Meaning.other_rate),
  ] {
    for text in texts.split('|') { all.push((text, meaning)) }
  }

  for prefix in ["bi", "semi", "twice"] {
    for joint in ["", "-", " ", "\u{2011}"] {
      for period in ["weekly", "monthly", "annual"] {
        all.push(("{prefix}{joint}{period}", :other_rate))
      }
    }
  }

  all
}

test "a row is added only at the one period that all its words agree on" {
  (ending, last) = each(
    ("", Meaning.nothing),
    (" once", Meaning.period(:once)),
    (" a month", Meaning.period(:monthly)),
    (" every quarter", Meaning.period(:quarterly)),
    (" per annum", Meaning.period(:yearly)),
  )
  for (one, first) in phrases() {
    for (other, second) in phrases() {
      row = "Our {one} care, {other.upper_ascii()} plan $60{ending}"
      said = [first, second, last].filter(meaning => meaning != :nothing)
      expected: List<(Int, Billing)> = match said.first() {
        none => [(60_00, :once)]
        some(:period(billing)) if said.all(meaning => meaning == said[0]) => [(60_00, billing)]
        else => []
      }

      expect (row, added(row)) == (row, expected)
    }
  }
}

test "a row with several figures isn't added" {
  row = each(
    "Managed service $1,050/month x 36 $37,800",
    "Setup $500 plus $50/month",
    "Access points 8 x $390",
    "Trade-in 2 x -$50",
    "Trade-in 2 @ ($50)",
    "Access points 8 x USD $390",
    "Painting $2,000 to $3,000",
    "Support contract $5,400 a year from month 13",
    "Access points 8 $390.00 $3,100.00",
    "Access points\t8\t$390.00\t$3,100.00",
    "Access points\t8 $390",
  )
  expect added(row) == []
}

table Style        | before: Str | after: Str | currency: Currency {
  dollars          | "$"         | ""         | :usd
  spaced_pounds    | "£ "        | ""         | :gbp
  us_dollars       | "US$"       | ""         | :usd
  euros            | ""          | "€"        | :eur
  spaced_euros     | ""          | " €"       | :eur
  canadian_dollars | ""          | " CA$"     | :cad
  code_first       | "CHF "      | ""         | :chf
  joined_code      | "inr"       | ""         | :inr
  code_last        | ""          | " usd"     | :usd
  sign_and_code    | "$"         | " AUD"     | :aud
}

fn Style.write(self, cents: Int) -> Text {
  "{@before}{(cents / 100).with_commas()}.{(cents % 100).zero_pad(2)}{@after}"
}

type Cents = Int where 1 <= it <= 9_999_999_99
type Quantity = Int where 1 <= it <= 999

test "a row of several sums is added only if it multiplies out" (
  count: Quantity,
  unit: Cents,
  other: Cents,
) {
  for style in Style.all {
    for gap in [" ", "\t"] {
      (one, product) = (style.write(unit), count * unit)
      for last in [product, product - 1, product + 1, other] {
        expected: List<(Int, Billing)> = if last == product { [(product, :once)] } else { [] }
        expect added("Cat 6 leads{gap}{count}{gap}{one}{gap}{style.write(last)}", style.currency)
          == expected
        expect added("Leads {count} x {one} ={gap}{style.write(last)}", style.currency) == expected
      }

      all = style.write(product)
      expect added("Leads, {count} in a box{gap}{one}", style.currency) == [(unit, :once)]
      expect added("Leads{gap}{count}{gap}{one}{gap}{all} a month", style.currency) == []
      expect added("Leads{gap}{style.write(count * 100)}{gap}{one}{gap}{all}", style.currency) == []
      for link in [gap, " plus ", " to{gap}"] {
        expect added("Leads {one}{link}{style.write(other)}", style.currency) == []
      }

      for times in [" x", "x", " X", " ×", "×", " @", "@", " boxes x"] {
        expect added("Leads {count}{times}{gap}{one}", style.currency) == []
      }
    }
  }
}

test "a quantity and a unit price that multiply out raise no doubt" {
  (row, price) = each(
    ("Access points 8 $390.00 $3,120.00", 3_120_00),
    ("Access points\t8\t$390.00\t$3,120.00", 3_120_00),
    ("Access points\t8\t $   390.00 \t $ 3,120.00 ", 3_120_00),
    ("Access points\t8\tUSD\t390\tUSD\t3,120", 3_120_00),
    ("Access points (8) AUD$390 AUD$3,120", 3_120_00),
    ("Switches\t3\t1 990,00 €\t5 970,00 €", 5_970_00),
    ("Labor 2.5 $80 $200", 200_00),
    ("Clips 100 $.25 $25", 25_00),
    ("Trade-in 2 -$50 -$100", -100_00),
    ("Trade-in 2 ($50) ($100)", -100_00),
  )
  expect added(row, currency_of(row)) == [(price, :once)]
}

test "a second sum is found however it's written" {
  row = each(
    "Trade-in 2 -$50 $100",
    "Setup 500 USD $50/month",
    "Setup 500,- € plus 50 €",
    "Setup 500 € - 50.00",
    "Setup\t500 €\t50.00",
    "Setup\t$500 $250",
    "Grains 9,999,999,999 $9,999,999,999 $1",
  )
  expect read_rows(row, :a, ".", currency_of(row)) is [:doubtful(_, :other_sum)]
}

test "a number or an x in a description raises no doubt" {
  row = each(
    "Office 365 $300",
    "Office 365 USD 300",
    "Office 365 USD$300",
    "Office 365 (USD) $300",
    "ISO 27001 audit $300",
    "Junction box $300",
    "Model X - $300",
    "2 x access points $300",
  )
  expect added(row) == [(300_00, :once)]
}

test "once a paste names a currency, a number is added only if it looks like money" (
  number: Cents,
  cents: Cents,
) {
  for label in ["Quote No. ", "Ref\t", "Valid until 31 March ", "Audit of AutoCAD, page "] {
    bare = "{label}{number}"
    expect added("{bare}\nSetup 5") == [(number * 100, :once), (5_00, :once)]
    for note in ["All prices in GBP", "Amount (eur)", "Price, ₹", "Total $5"] {
      expect added("{bare}\n{note}") == []
    }

    for style in Style.all {
      priced = "Setup {style.write(cents)}"
      expect added("{bare}\n{priced}\n{bare} a month", style.currency) == [(cents, :once)]
      expect added("{label}{number.with_commas()}\n{priced}", style.currency) == [(cents, :once)]
      for money in ["{number}.00", "{number},0", "{style.before}{number}{style.after}"] {
        expect added("{priced}\n{label}{money}", style.currency)
          == [(cents, :once), (number * 100, :once)]
      }
    }
  }
}

test "a total in other words isn't added on top of its lines" {
  name = each("Sum", "Net amount", "Contract price", "Carried forward", "Gesamtbetrag")
  expect added("Tiling $7,000\nGuttering $2,000\n{name} $9,000")
    == [(7_000_00, :once), (2_000_00, :once)]
}

data Section { first: Cents, second: Cents, discount: Cents?, fee: Cents?, is_summed: Bool }
type Sections = List<Section> where 1 <= it.size <= 5

test "a quote's lines are added once, whatever its sums are called" (sections: Sections) {
  var text = "Quote No. 10482\n", expected = List<(Int, Billing)>(), whole = 0
  for section in sections {
    // Every price is one more than a multiple of 100, so that none is a sum of others by chance.
    var lines: List<(Int, Billing)> = [
      (section.first * 100 + 1, :once),
      (section.second * 100 + 1, :once),
    ]
    if section.discount is some(dollars) { lines.push((1 - dollars * 100, :once)) }
    sum = lines.sum(line => line.0)
    if section.fee is some(dollars) { lines.insert(1, (dollars * 100 + 1, :monthly)) }
    text.add("Next part\n")
    for (price, billing) in lines {
      text.add("Item\t{write_amount(price)} USD{billing.suffix}\n")
    }

    if section.is_summed { text.add("This part\t{write_amount(sum)} USD\n") }
    expected.extend(lines)
    whole += sum
  }

  expect added("{text}In all\t{write_amount(whole)} USD") == expected
  expect added("{text}Extra\t{write_amount(whole + 20)} USD") == expected + [(whole + 20, :once)]
}

test "rows that have one price, or none, aren't taken for a sum" {
  expect added("Door $300\nKeys $0\nGate $300").size == 3
  expect added("Gate $300\nDiscount -$300\nKeys $0").size == 3
}

test "a credit isn't added as a charge, nor a charge as a credit" {
  row = each(
    "Credit $250",
    "Trade-in $250",
    "Less deposit paid $500",
    "Goodwill\t-$\t250",
    "Optional training ($2,000)",
  )
  expect added(row) == []
}

test "a row is added only if its words and its marks leave one sign" (cents: Cents) {
  reductions = "Credit|Old kit trade-in|REFUND|Less: deposit|Deduct paint|Buy back|Discount"
  charges = "Training|Wireless bridge|Accredited survey|Trade counter"
  for style in Style.all {
    sum = style.write(cents)
    for (names, is_reduction) in [(reductions, true), (charges, false)] {
      for name in names.split('|') {
        off: List<(Int, Billing)> = [(-cents, :once)]
        expect added("{name}\t-{sum}", style.currency) == off
        expect added("{name}\t{sum}", style.currency)
          == if is_reduction { [] } else { [(cents, :once)] }
        if style.after.is_empty() {
          expect added("{name} ({sum})", style.currency) == if is_reduction { off } else { [] }
        }
      }
    }
  }
}

test "a discount's minus or brackets raise no doubt, with or without a currency" {
  price = each("(250)", "(250.00)", "$(250)", "($ 250)", "-250", "USD -250", "−250 €")
  expect added("Discount{each(" ", "\t")}{price}", currency_of(price)) == [(-250_00, :once)]
}

test "a rate in other words isn't added as if it were the whole price" {
  row = each(
    "Half-yearly service $600",
    "Six-monthly service $600",
    "Service every 3 months $300",
    "Support p.a. $600",
    "Support p/m $60",
    "Support pcm $60",
    "License per user per month $12",
    "Cable per meter $4",
  )
  expect added(row) == []
}

type Several = Int where 2 <= it <= 120

test "no multiple of a period is added as the period itself" (count: Several) {
  for many in ["{count}", "two", "three", "four", "six", "twelve", "half"] {
    for period in ["week", "month", "quarter", "year"] {
      for phrase in [
        "{many}-{period}ly", "{many} {period}ly", "every {many} {period}s", "per {many} {period}",
        "/{many} {period}s", "every other {period}", "per calendar {period}",
      ] {
        expect (phrase, added("Service {phrase} $600")) == (phrase, [])
      }

      expect added("Support ${count} monthly") == [(count * 100, :monthly)]
      expect added("{many} {period} warranty $600") == [(600_00, :once)]
      expect added("Support for {many} {period}s $600") == [(600_00, :once)]
    }
  }
}

// The ways that a number from 1 to 999 is written in English.
fn spellings(number: Int) -> List<Text> {
  small = "one two three four five six seven eight nine ten eleven twelve thirteen fourteen fifteen"
    + " sixteen seventeen eighteen nineteen"
  if number < 20 { return [small.words().list()[number - 1]] }
  if number < 100 {
    tens = "twenty thirty forty fifty sixty seventy eighty ninety".words().list()[number / 10 - 2]
    if number % 10 == 0 { return [tens] }
    return ["-", " "].map(joint => "{tens}{joint}{spellings(number % 10)[0]}")
  }

  var heads: List<Text> = ["{spellings(number / 100)[0]} hundred"]
  if number < 200 { heads += ["a hundred", "hundred", "one-hundred"] }
  if number % 100 == 0 { return heads }
  heads.flat_map(head => spellings(number % 100)
    .flat_map(rest => ["{head} {rest}", "{head} and {rest}"]))
}

test "a number before a period holds its row back exactly when it's from 2 to 120" {
  set_time_limit(2m)
  for number in 1..=365 {
    for written in spellings(number) + ["{number}"] {
      for name in [
        "{written}-yearly inspection",
        "Service, {written.upper_ascii()} monthly payments",
        "Phase 2 {written} quarterly",
      ] {
        [row] = read_rows("{name} $850", :a, ".", :usd) else panic("there's one row")
        is_right = if 2 <= number <= 120 {
          row is :doubtful(_, :unclear_period)
        } else {
          row is :priced(_)
        }

        expect (name, is_right) == (name, true)
      }

      if not 2 <= number <= 120 { continue }
      for name in ["Service every {written} months", "Service/{written} years"] {
        is_held = read_rows("{name} $850", :a, ".", :usd) is [:doubtful(_, :unclear_period)]
        expect (name, is_held) == (name, true)
      }

      expect added("{written} month warranty $850") == [(850_00, :once)]
    }
  }
}

test "a price per anything but a period isn't added as the whole line's" {
  for rate in ["", " per month", " (annual)"] {
    for unit in ["per user", "per-seat", "PER M2", "per 100", "per sq. ft.", "/user", "/ device"] {
      expect (unit, added("Cover {unit}{rate} $12")) == (unit, [])
    }

    for name in [
      "Cabling as per drawing",
      "Supply/install",
      "24/7 support",
      "Office 365",
      "Paper",
    ] {
      expect (name, added("{name}{rate} $12").size) == (name, 1)
    }
  }
}

test "a price after a row of dots doesn't lose its thousands" {
  expect added("Cabling......1 200,00 €") == []
}

test "a price is added whole or not at all, whatever leads up to it" (cents: Cents) {
  for style in Style.all {
    for lead in [" ", "\t", ":", ": ", "=", "......", "…", "___", " –", "—"] {
      for space in [",", " ", "\u{a0}", "\u{2009}", "'"] {
        row = "Cabling{lead}{style.write(cents).replace(",", space)}"
        expect (row, added(row, style.currency).all(line => line.0 == cents)) == (row, true)
      }
    }
  }

  expect added("Cat6 250\nRJ-45 250\nSupport 24/7 250\nApp v2.1 250").size == 4
}

// Each way that a row can put two signs or codes on its price.
fn rows_marked(one: Str, other: Str, sum: Str) -> List<Text> {
  [
    "Fee {one}{sum}{other}",
    "Fee {one}{other}{sum}",
    "Fee {one} {other}{sum}",
    "Fee {one} {other} {sum}",
    "Fee {sum} {one} {other}",
    "Fee {one}{sum} a month {other}",
    "Fee....{one} {other}{sum}",
    "Fee:{one} {sum} {other}",
    "Fee\t{one} {sum}\t{other}",
    "Fee\t{one}\t{other}{sum}",
    "Fee\t2\t{one}\t\t {other} \t{sum}",
    "Discount {one} -{other}{sum}",
    "Discount ({one} {sum}) {other}",
    "Goodwill\t-{one}\t{sum}{other}",
    "Weekly fee {one}{sum} {other}",
    "Total {one}{sum} {other}",
  ]
}

test "a row can be ticked exactly when all the signs and codes on its price fit" (
  cents: Cents,
  one: Mark,
  other: Mark,
) {
  for second in [other, Mark.unmarked] {
    for row in rows_marked(one.text, second.text, write_amount(cents)) {
      for currency in Currency.all {
        does_fit = one.fits.has(currency) and second.fits.has(currency)
        for read in read_rows("{row}\n{row.lower_ascii()}", :a, ".", currency) {
          expect (row, currency, read.line() is not none) == (row, currency, does_fit)
          expect does_fit or read is :another_currency(_)
        }
      }
    }
  }
}

test "a sign or code that ends a description is the price's, if that has no other" {
  for mark in Mark.all {
    for row in ["Fee {mark.text}\t850", "Fee/{mark.text} 850", "Fee,{mark.text} -850"] {
      for currency in Currency.all {
        expect (row, currency, added(row, currency).size == 1)
          == (row, currency, mark.fits.has(currency))
      }
    }
  }
}

test "a sign or code elsewhere in a description doesn't matter" {
  for mark in Mark.all {
    for row in [
      "{mark.text} drawings $50",
      "{mark.text} drawings 50.00",
      "{mark.text} drawings....$ 50",
      "Drawings in {mark.text}\t$50",
      "Drawings in {mark.text}\t$\t50",
      "Drawings in {mark.text}: $50",
      "Drawings in {mark.text} - $50",
      "Drawings in {mark.text} .... $50",
      "Drawings ({mark.text}) $50",
      "Drawings, were 45{mark.text} 50.00",
      "Drawings\t45 {mark.text}\t50.00",
      "Auto{mark.text} $50",
      "AutoCAD 50",
      "Data$ 50",
    ] {
      expect (row, read_rows(row, :a, ".", :usd)[0].line()?.price) == (row, some(50_00))
    }
  }
}

test "a row in another currency is neither a total nor part of one" {
  expect read_rows("Desk $500\nChair $300\n{each("Total", "Sum")} €800", :a, ".", :usd)
    is [:priced(_), :priced(_), :another_currency(_)]
  expect added("Desk $500\nChair €300\nTable $800") == [(500_00, :once), (800_00, :once)]
}

test "a minus in the cells before a price is never ignored, however they're laid out" (
  cents: Cents,
  style: Style,
) {
  sign = "{style.before}{style.after}".trim()
  sums = [style.write(cents), "{cents / 100}.{(cents % 100).zero_pad(2)}"]
  for minus in ["-", "−"] {
    for cell in [minus, " {minus} ", "{sign}{minus}", "{minus}{sign}", "{sign} {minus}"] {
      for between in ["\t", "\t\t", "\t{sign}\t", "\t {sign} \t\t"] {
        for sum in sums {
          row = "Loyalty\t{cell}{between}{sum}"
          read = read_rows("{row}\n{row}\tmonthly", :a, ".", style.currency)
          expect (row, read.all(each_row => each_row is :doubtful(_, :unclear_sign))) == (row, true)
        }
      }
    }

    // A minus that's anywhere else, or that the price has too, leaves no doubt.
    for (start, price) in [
      ("Fitting - ", cents),
      ("Wi{minus}Fi\t", cents),
      ("Fitting\t{minus}\tPhase A\t", cents),
      ("Loyalty\t{minus}\t{minus}", -cents),
    ] {
      expect (start, added("{start}{sums[0]}", style.currency)) == (start, [(price, :once)])
    }
  }
}

test "the misread rows that README.md warns of are added as it says" {
  (row, price, billing) = each(
    ("Support\t12\t$85/mo", 85_00, Billing.monthly),
    ("Freight\t2\t€425.00\t850.00", 850_00, Billing.once),
    ("Freight AU$ 850", 850_00, Billing.once),
    ("Deductions $250", 250_00, Billing.once),
    ("Loyalty − $ 250", 250_00, Billing.once),
    ("Credit card terminal ($450)", -450_00, Billing.once),
  )
  expect added(row) == [(price, billing)]
}
