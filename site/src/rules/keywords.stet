// What a pasted description says about its price, apart from its period.
import unicode

const total_words: List<Text> = [
  "total", "totals", "subtotal", "subtotals", "balance", "due", "payable",
]

const discount_words: List<Text> = ["discount", "discounts", "rebate", "rebates"]

// These usually take money off, but not in "Credit card fee".
const credit_words: List<Text> = [
  "credit", "refund", "less", "deduct", "deduction", "reduction", "trade in", "buy back", "buyback",
]

pub fn says_total(name: Str) -> Bool { has_keyword(name, total_words) }

pub fn says_discount(name: Str) -> Bool { has_keyword(name, discount_words) }

pub fn says_money_off(name: Str) -> Bool { has_keyword(name, discount_words + credit_words) }

// Anything but a letter ends a word, as in "**Total**".
fn has_keyword(name: Str, wanted: [Text]) -> Bool {
  spaced = " {unicode.split_where(name, c => not unicode.is_letter(c)).join(" ").lower_ascii()} "
  wanted.any(word => spaced.contains(" {word} "))
}
