// What the words of a pasted row say about how often it's paid.
//
// Words are split in two ways here. A row is billed only by its `strict_words`, so that a period is
// never guessed. It's held back by its `loose_words`, which find more, so that none is missed.
import unicode
import ./billing { Billing }
import ./spelled

table billing_called(period: Str) -> Billing? {
  "once" or "one time"              => :once
  "mo" or "month" or "monthly"      => :monthly
  "qtr" or "quarter" or "quarterly" => :quarterly
  "yr" or "year" or "annum" or "yearly" or "annual" or "annually" => :yearly
  _                                 => none
}

pub fn billing_after_price(ending: Str) -> Billing? {
  words = strict_words(ending).filter(word => word is not "a" | "per")
  billing_called(words.join(" "))
}

pub fn billing_in_name(name: Str) -> Billing {
  rates_in(strict_words(name)).filter_map(rate => billing_called(rate)).first() else :once
}

// Every period that the row names and the page can bill.
pub fn billings_named(row: Str) -> List<Billing> {
  words = loose_words(row)
  var named = rates_in(words).filter_map(rate => billing_called(rate))
  if words.has("once") or words_after("one", words).any(word => word is "time" | "off") {
    named.push(:once)
  }

  named
}

pub fn names_unbillable_rate(row: Str) -> Bool {
  words = loose_words(row)
  multiplied = words_after("bi", words)
    + words_after("semi", words)
    + words_after("twice", words.filter(word => word != "per"))
  rates_in(words).any(rate => is_short_period(rate)) or multiplied.any(word => is_period(word))
}

// Whether a description has a period such as "six-monthly", "every other month" or "p.a.".
pub fn names_odd_period(name: Str) -> Bool {
  words = spelled.in_digits(loose_words(name))
  for at in 0..words.size {
    is_odd = match words[at..] {
      ["pcm", ..] | ["per", "mth", ..] | ["p", "a" | "m", ..] | ["p", "per", "a" | "m", ..] => true
      ["every" | "per", _, period, ..] => is_period(period.trim_suffix("s")) and needs_per(period)
      [count, period, ..] => is_several(count) and is_period(period) and not needs_per(period)
      else => false
    }

    if is_odd { return true }
  }

  false
}

// A larger number is likelier to be part of a name, as in "Office 365 monthly".
fn is_several(word: Str) -> Bool { word == "half" or word.to_int() is some(2..=120) }

// Whether a description is priced per something that isn't a period. A slash often just means
// "and", so it only counts before a common unit.
pub fn names_unit(name: Str) -> Bool {
  spelled_out = loose_words(name.replace("/", " "))
  for at in 1..spelled_out.size {
    is_rate = spelled_out[at - 1] == "per" and spelled_out.get(at - 2) != "as"
    if is_rate and not is_period(spelled_out[at]) { return true }
  }

  words_after("per", loose_words(name)).any(word => word is "user" | "seat" | "device" | "unit")
}

fn is_short_period(word: Str) -> Bool {
  word is "hr" | "hour" | "day" | "wk" | "week" | "fortnight"
    or word is "hourly" | "daily" | "weekly" | "fortnightly"
}

fn is_period(word: Str) -> Bool {
  is_short_period(word) or billing_called(word) is some(:monthly | :quarterly | :yearly)
}

// "Monthly" is a rate by itself, but "month" isn't.
fn needs_per(period: Str) -> Bool { not period.ends_with("ly") and period != "annual" }

// "Monthly fee" and "Support per year" recur, but "3 year warranty" doesn't.
fn rates_in(words: [Text]) -> List<Text> {
  var rates = List<Text>()
  for at, word in words {
    follows_per = at > 0 and words[at - 1] == "per"
    if is_period(word) and (follows_per or not needs_per(word)) { rates.push(word) }
  }

  rates
}

// What comes next after each use of a prefix, in the same word or in the one that follows.
fn words_after(prefix: Str, words: [Text]) -> List<Text> {
  var found = List<Text>()
  for at, word in words {
    if at > 0 and words[at - 1] == prefix { found.push(word) }
    if word.strip_prefix(prefix) is some(rest) { found.push(rest) }
  }

  found
}

// The words in lower case, with "per" for a slash, and for "each" or "every" before a period. Only
// ordinary punctuation parts them, so "(monthly)" is a period, and "[monthly]" isn't.
fn strict_words(text: Str) -> List<Text> {
  var plain = text.lower_ascii().replace("/", " per ")
  for mark in ["(", ")", ":", ",", ".", "-"] { plain = plain.replace(mark, " ") }
  var words = plain.words().list().map(word => Text(word))
  for at in 1..words.size {
    if words[at - 1] is "each" | "every" and is_period(words[at]) and needs_per(words[at]) {
      words[at - 1] = "per"
    }
  }

  words
}

// The same, but any mark parts them, and the "a" in "twice a year" is "per" too.
fn loose_words(text: Str) -> List<Text> {
  pieces = unicode.split_where(text, c => c != '/' and not unicode.is_word_char(c))
  var words = strict_words(pieces.join(" "))
  for at in 1..words.size {
    if words[at] is "a" | "an" and words[at - 1] is "once" | "twice" { words[at] = "per" }
  }

  words
}
