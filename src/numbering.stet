// Step numbers, such as 2.a.iv. They come from the nesting alone, never from what the author typed.
part proofs/numbering

// A step's position in its own list, after those of the steps that it's nested in. 2.a is [2, 1].
pub type Number = List<Int>

// Whether `first` is printed above `second`, in an outline.
pub spec fn is_before(first: [Int], second: [Int]) -> Bool {
  if second.size == 0 { return false }
  if first.size == 0 { return true }
  first[0] < second[0] or (first[0] == second[0] and is_before(first[1..], second[1..]))
}

// Whether `number` can come straight after `previous`: as its first substep, as the next step in
// its list, or as the next in a list that it's nested in.
pub spec fn follows(previous: [Int], number: [Int]) -> Bool {
  depth = number.size - 1
  0 <= depth <= previous.size
    and number[..depth] == previous[..depth]
    and number[depth] == if depth < previous.size { previous[depth] + 1 } else { 1 }
}

// Numbers the step that follows `previous`, which is empty for an algorithm's first step. A step at
// the top has depth 0.
pub fn next(previous: [Int], depth: Size) -> Number {
  require depth <= previous.size
  claim result.size == depth + 1 and follows(previous, result)
  claim is_before(previous, result)

  var number = copy previous[..depth]
  number.push(if depth < previous.size { previous[depth] + 1 } else { 1 })
  number
}

// Each number is after the one before it, so by this lemma none ever comes back.
pub proof fn never_repeats(first: [Int], second: [Int], third: [Int]) {
  require is_before(first, second) and is_before(second, third)
  claim is_before(first, third) and first != third

  if first.size > 0 and first[0] == second[0] and second[0] == third[0] {
    never_repeats(first[1..], second[1..], third[1..])
  }
}

// How a whole number is written: that of the step it's in, a dot and its own part.
pub spec fn written(number: [Int]) -> [u8] {
  if number.size == 0 { return [] }
  depth = number.size - 1
  own = written_part(depth, number[depth])
  if depth == 0 { own } else { written(number[..depth]) + ['.'] + own }
}

pub spec fn written_part(depth: Int, position: Int) -> [u8] {
  match depth % 3 {
    0 => signed_decimal(position)
    1 => in_letters(position)
    else => in_roman(position)
  }
}

spec fn in_letters(position: Int) -> [u8] {
  if position <= 0 {
    []
  } else {
    in_letters((position - 1) / 26) + [u8('a' + (position - 1) % 26)]
  }
}

spec fn in_roman(position: Int) -> [u8] {
  if position < 0 {
    []
  } else {
    repeated_byte('m', position / 1000) + small_romans[position % 1000].bytes
  }
}

// The whole number, as a reference prints it: "2.a.iv".
pub fn full_text(number: [Int]) -> Text {
  claim result.bytes == written(number)

  var text = ""
  for depth, position in number {
    if depth > 0 { text.add(".") }
    text.add(part_text(depth, position))
  }

  text
}

// The last part, which is printed in front of the step: "iv".
pub fn marker(number: [Int]) -> Text {
  require not number.is_empty()
  claim result.bytes == written_part(number.size - 1, number[number.size - 1])

  depth = number.size - 1
  part_text(depth, number[depth])
}

fn part_text(depth: Int, position: Int) -> Text {
  claim result.bytes == written_part(depth, position)

  match depth % 3 {
    0 => "{position}"
    1 => letters(position)
    else => roman(position)
  }
}

// Counts a to z, and then aa, ab and so on.
fn letters(position: Int) -> Text {
  claim result.bytes == in_letters(position)

  var text = "", left = position
  while left > 0 {
    invariant in_letters(left) + text.bytes == in_letters(position)

    text.insert(0, "{Char(u8('a' + (left - 1) % 26))}")
    left = (left - 1) / 26
  }

  text
}

const roman_digits: List<(Int, Text)> = [
  (900, "cm"),
  (500, "d"),
  (400, "cd"),
  (100, "c"),
  (90, "xc"),
  (50, "l"),
  (40, "xl"),
  (10, "x"),
  (9, "ix"),
  (5, "v"),
  (4, "iv"),
  (1, "i"),
]

// The numerals for 0 to 999. There are few enough for the build to compare them all.
type SmallRomans = List<Text>
  where it.size == 1000 and every at, numeral in it {
    (at == 0 or numeral.size > 0)
      and (numeral.size == 0 or numeral[0] != 'm')
      and not numeral.bytes.has('.')
      and every earlier in 0..at { it[earlier] != numeral }
  }

const small_romans: SmallRomans = List.filled_by(1000, small_roman)

fn roman(position: Int) -> Text {
  require position >= 0
  claim result.bytes == in_roman(position)

  "m".repeat(position / 1000) + small_romans[position % 1000]
}

fn small_roman(position: Int) -> Text {
  var text = "", left = position
  for (value, digits) in roman_digits {
    text.add(digits.repeat(left / value))
    left %= value
  }

  text
}

expect next([], 0) == [1]
expect next([2], 1) == [2, 1]
expect next([2, 3, 4], 1) == [2, 4]
expect full_text([2, 1, 4, 10, 2]) == "2.a.iv.10.b"
expect marker([2, 1, 4]) == "iv"
expect [1, 26, 27, 52, 702, 703].map(n => letters(n)).join(" ") == "a z aa az zz aaa"
expect [9, 14, 49, 1994, 4000].map(n => roman(n)).join(" ") == "ix xiv xlix mcmxciv mmmm"
expect [444, 888, 999].map(n => roman(n)).join(" ") == "cdxliv dccclxxxviii cmxcix"

test "no two positions in a list look the same" {
  depth = each(0..3)
  var seen = Set<Text>()
  for position in 1..=5000 { expect seen.add(part_text(depth, position)) }
}
