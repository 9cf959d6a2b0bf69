// Why different step numbers never print the same.
part of numbering

pub proof fn prints_differently(first: [Int], second: [Int]) {
  require first != second
  require every position in first { position >= 1 }
  require every position in second { position >= 1 }
  claim written(first) != written(second)
  decreases first.size

  if first.size > 0 { part_is_plain(first.size - 1, first[first.size - 1]) }

  // Numbers at different depths have different counts of dots.
  dots_give_depth(first)
  dots_give_depth(second)
  if first.size == second.size and first.size > 0 {
    depth = first.size - 1
    if first[depth] != second[depth] { parts_differ(depth, first[depth], second[depth]) }
    if first[..depth] != second[..depth] { prints_differently(first[..depth], second[..depth]) }

    // No part has a dot, so the last dot separates a step's own part from its parent's number.
    if depth > 0 {
      last_dot_splits(
        written(first[..depth]),
        written_part(depth, first[depth]),
        written(second[..depth]),
        written_part(depth, second[depth]),
      )
    }
  }
}

proof fn last_dot_splits(head: [u8], tail: [u8], other_head: [u8], other_tail: [u8]) {
  require not tail.has('.') and not other_tail.has('.')
  claim if head + ['.'] + tail == other_head + ['.'] + other_tail {
    head == other_head and tail == other_tail
  }

  // Were one head shorter, the other's dot would fall in its tail.
  prove (head + ['.'] + tail)[head.size] == '.'
}

proof fn dots_give_depth(number: [Int]) {
  require every position in number { position >= 1 }
  claim if number.size > 0 {
    written(number).count(byte => byte == '.') == number.size - 1
  }

  decreases number.size

  if number.size > 0 {
    part_is_plain(number.size - 1, number[number.size - 1])
    dots_give_depth(number[..number.size - 1])
  }
}

proof fn part_is_plain(depth: Int, position: Int) {
  require position >= 1
  claim written_part(depth, position).size > 0 and not written_part(depth, position).has('.')
}

proof fn parts_differ(depth: Int, first: Int, second: Int) {
  require first >= 1 and second >= 1 and first != second
  claim written_part(depth, first) != written_part(depth, second)

  // Digits and letters need no help.
  romans_differ(first, second)
}

proof fn romans_differ(first: Int, second: Int) {
  require first >= 0 and second >= 0 and first != second
  claim in_roman(first) != in_roman(second)

  // No small numeral begins with "m", so the number of thousands can be read off.
  thousands = min(first, second) / 1000
  prove if first / 1000 != second / 1000 { in_roman(max(first, second))[thousands] == 'm' }
}
