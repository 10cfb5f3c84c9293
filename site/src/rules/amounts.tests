test "amounts are read as people write them" {
  (text, cents) = each(
    ("1200", 1_200_00),
    (" $1,200.5 ", 1_200_50),
    ("1.200,50 €", 1_200_50),
    ("1 200,50", 1_200_50),
    ("CHF 1'200", 1_200_00),
    ("₹12,34,567", 1_234_567_00),
    (".05", 5),
    ("0", 0),
    ("-$300", -300_00),
    ("($300)", -300_00),
    ("−0.01", -1),
  )
  expect read_amount(text, ".") == cents and read_field(text, ".") == cents
}

test "anything doubtful is refused" {
  text = each(
    "",
    "$",
    "-",
    "12k",
    "1.234",
    "0,125",
    "1,2,3",
    "12 34",
    "1,200,50",
    "--5",
    "5-",
    "1e3",
    "10000000000",
    "99999999999999999999",
  )
  expect read_amount(text, ".") is none and read_field(text, ".") is none
}

test "three digits after a mark depend on the reader's language" {
  expect read_amount("1.234", ",") == 1_234_00 and read_amount("1,234", ",") is none
}

test "an amount reads back from its field" (cents: Price) {
  expect read_amount(write_amount(cents), ".") == cents
  expect read_amount(write_amount(cents), ",") == cents
  expect read_field(write_amount(cents), each(".", ",")) == cents
}
