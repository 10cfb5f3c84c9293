import ./samples { Mark }

test "amounts are read as people write them" {
  (text, currency, cents) = each(
    ("1200", Currency.usd, 1_200_00),
    (" $1,200.5 ", Currency.usd, 1_200_50),
    ("1.200,50 €", Currency.eur, 1_200_50),
    ("1 200,50", Currency.eur, 1_200_50),
    ("CHF 1'200", Currency.chf, 1_200_00),
    ("₹12,34,567", Currency.inr, 1_234_567_00),
    (".05", Currency.usd, 5),
    ("0", Currency.usd, 0),
    ("-$300", Currency.usd, -300_00),
    ("($300)", Currency.usd, -300_00),
    ("−0.01", Currency.usd, -1),
  )
  expect read_amount(text, ".") == cents and read_field(text, ".", currency) == :amount(cents)
}

test "anything doubtful is refused" {
  text = each(
    "",
    "$",
    "-",
    "12k",
    "1.234",
    "0,125",
    "1,2,3",
    "12 34",
    "1,200,50",
    "--5",
    "5-",
    "1e3",
    "10000000000",
    "99999999999999999999",
  )
  expect read_amount(text, ".") is none and read_field(text, ".", :usd) == :unclear
}

test "three digits after a mark depend on the reader's language" {
  expect read_amount("1.234", ",") == 1_234_00 and read_amount("1,234", ",") is none
}

test "an amount reads back from its field" (cents: Price, currency: Currency) {
  expect read_amount(write_amount(cents), ".") == cents
  expect read_amount(write_amount(cents), ",") == cents
  expect read_field(write_amount(cents), each(".", ","), currency) == :amount(cents)
}

test "a typed sum is taken exactly when all its signs and codes fit" (
  cents: Price,
  currency: Currency,
) {
  sum = write_amount(cents)
  for one in Mark.all {
    for other in Mark.all {
      expected = if one.fits.has(currency) and other.fits.has(currency) {
        Typed.amount(cents)
      } else {
        Typed.another_currency
      }

      for typed in [
        "{one.text}{sum}{other.text}",
        "{one.text}{other.text}{sum}",
        "{sum} {one.text} {other.text}",
      ] {
        expect (typed, read_field(typed, ".", currency)) == (typed, expected)
      }
    }
  }
}

test "a rise is from 0 to 25%, with up to two decimals" {
  mark = each(".", ",")
  expect ["", "0", "5", " 2.5% ", "2,5\u{a0}%", "0.01", "25"].map(
    typed => read_rise(typed, mark)?.units
  ) == [0, 0, 5_00, 2_50, 2_50, 1, 25_00]
  for typed in ["25.01", "-1", "2.345", "2,345", "0.005", "%", "$5", "(5)", "five"] {
    expect read_rise(typed, mark) is none
  }
}

test "a rise reads back from its field" (rise: Rise) {
  expect read_rise(write_rise(rise), each(".", ",")) == rise
}
