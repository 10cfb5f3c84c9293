// Reads whole numbers that are written in English words.

const ones: List<Text> = [
  "one", "two", "three", "four", "five", "six", "seven", "eight", "nine", "ten", "eleven", "twelve",
  "thirteen", "fourteen", "fifteen", "sixteen", "seventeen", "eighteen", "nineteen",
]

const tens: List<Text> = [
  "twenty", "thirty", "forty", "fifty", "sixty", "seventy", "eighty", "ninety",
]

// Makes one word of digits from each number in some lower-case words, such as "twenty", "four".
pub fn in_digits(words: [Text]) -> List<Text> {
  var found = List<Text>(), at = 0
  while at < words.size {
    if number_at_start(words[at..]) is some((number, length)) {
      found.push("{number}")
      at += length
    } else {
      found.push(words[at])
      at += 1
    }
  }

  found
}

// Gives the number, and how many words it takes.
fn number_at_start(words: [Text]) -> (Int, Int)? {
  (hundreds, length) = match words {
    ["hundred", ..] => (1, 1)
    ["a", "hundred", ..] => (1, 2)
    [word, "hundred", ..] => (try ones.find(word) + 1, 2)
    else => return under_a_hundred(words)
  }

  next = if words.get(length) == "and" { length + 1 } else { length }
  (rest, more) = under_a_hundred(words[next..]) else return (100 * hundreds, length)
  (100 * hundreds + rest, next + more)
}

fn under_a_hundred(words: [Text]) -> (Int, Int)? {
  first = try words.first()
  if ones.find(first) is some(at) { return (at + 1, 1) }
  whole = 20 + 10 * (try tens.find(first))
  if words.get(1) is some(second) and ones[..9].find(second) is some(at) {
    return (whole + at + 1, 2)
  }

  (whole, 1)
}
