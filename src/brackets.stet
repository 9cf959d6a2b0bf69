// Pairs up brackets, so that a comma inside them splits neither a call nor a phrase.
import ./marks { Token }

// How many more brackets have opened than have closed, before the token at `at`.
pub spec fn depth(tokens: [Token], at: Int) -> Int {
  decreases at

  if at <= 0 or at > tokens.size { return 0 }
  last = tokens[at - 1]
  depth(tokens, at - 1) + Int(last.opens_group()) - Int(last.closes_group())
}

// Whether the bracket at `open` is still open just before `at`.
pub spec fn is_open_at(tokens: [Token], open: Int, at: Int) -> Bool {
  0 <= open < at <= tokens.size
    and every inside in open + 1..at + 1 { depth(tokens, inside) > depth(tokens, open) }
}

pub spec fn is_pair(tokens: [Token], open: Int, close: Int) -> Bool {
  is_open_at(tokens, open, close)
    and close < tokens.size
    and depth(tokens, close + 1) == depth(tokens, open)
}

// The positions in `from..to` that are at a given depth, and aren't spaces.
spec fn at_depth(tokens: [Token], level: Int, from: Int, to: Int) -> [Int] {
  range_list(from, to).filter(at => depth(tokens, at) == level and tokens.get(at)?.kind != :space)
}

spec fn is_comma(tokens: [Token], at: Int) -> Bool {
  tokens.get(at) is some(token) and token.kind == :symbol and token.text == ","
}

// How many of the first `size` positions aren't commas, and come first or straight after one.
spec fn argument_starts(tokens: [Token], positions: [Int], size: Int) -> Int {
  decreases size

  if size <= 0 or size > positions.size { return 0 }
  follows_comma = size == 1 or is_comma(tokens, positions[size - 2])
  argument_starts(tokens, positions, size - 1)
    + Int(follows_comma and not is_comma(tokens, positions[size - 1]))
}

// The number of arguments between two brackets. What's in deeper ones doesn't count.
pub spec fn arguments_between(tokens: [Token], open: Int, close: Int) -> Int {
  inside = at_depth(tokens, depth(tokens, open) + 1, open + 1, close)
  argument_starts(tokens, inside, inside.size)
}

pub type Brackets { pub readonly tokens: [Token], closers: List<Size?> }
  claim @closers.size == @tokens.size and every open in 0..@tokens.size {
    match @closers[open] {
      some(close) => is_pair(@tokens, open, close)
      none => not @tokens[open].opens_group() or is_open_at(@tokens, open, @tokens.size)
    }
  }

// Any closing bracket closes the nearest open one, since an interval may be written [0, 1). A
// bracket without a partner is ordinary punctuation.
pub fn Brackets.new(tokens: [Token]) -> Brackets {
  claim identical(result.tokens, tokens)

  var closers = List<Size?>.filled(tokens.size, none), open = List<Size>()
  for at, token in tokens {
    invariant closers.size == tokens.size
    invariant every level, opener in open {
      is_open_at(tokens, opener, at)
        and depth(tokens, at) - depth(tokens, opener) == open.size - level
    }

    invariant every opener in 0..tokens.size {
      match closers[opener] {
        some(close) => is_pair(tokens, opener, close)
        none => opener >= at or not tokens[opener].opens_group() or open.has(opener)
      }
    }

    if token.opens_group() { open.push(at) }
    if token.closes_group() and open.pop() is some(opener) { closers[opener] = at }
  }

  Brackets { tokens, closers }
}

// The positions in `from..to` that aren't spaces. A group in brackets counts as its opener alone.
pub fn Brackets.outermost(self, from: Size, to: Size) -> List<Size> {
  claim if is_pair(@tokens, from - 1, to) {
    result == at_depth(@tokens, depth(@tokens, from - 1) + 1, from, to)
  }

  // Only spaces and the insides of groups are passed over.
  claim every at in from..(result.first() else to) { @tokens[at].kind == :space }
  claim every index, start in result {
    start < (result.get(index + 1) else to) <= to
      and (@tokens[start].opens_group()
        or every at in start + 1..(result.get(index + 1) else to) { @tokens[at].kind == :space })
  }

  spec level = depth(@tokens, from - 1) + 1
  var positions = List<Size>(), at = from
  while at < to {
    invariant if is_pair(@tokens, from - 1, to) {
      from <= at <= to
        and depth(@tokens, at) == level
        and positions == at_depth(@tokens, level, from, at)
    }

    invariant every each in from..(positions.first() else at) {
      each < @tokens.size and @tokens[each].kind == :space
    }

    invariant every index, start in positions {
      start < to
        and start < @tokens.size
        and start < (positions.get(index + 1) else at)
        and (@tokens[start].opens_group()
          or every each in start + 1..(positions.get(index + 1) else at) {
            each < @tokens.size and @tokens[each].kind == :space
          })
    }

    if @tokens[at].kind != :space { positions.push(at) }
    if @closers[at] is some(close) {
      proof skips_group(@tokens, from, at, close)
    }

    at = (@closers[at] else at) + 1
  }

  positions
}

proof fn skips_group(tokens: [Token], from: Int, open: Int, at: Int) {
  require from <= open and is_open_at(tokens, open, at)
  claim at_depth(tokens, depth(tokens, open), from, at + 1)
    == at_depth(tokens, depth(tokens, open), from, open + 1)
  decreases at

  if at - 1 > open { skips_group(tokens, from, open, at - 1) }
}

// Counts the arguments in the parentheses that open at `open`, or returns none if they never close.
// A stray comma doesn't make an argument.
pub fn Brackets.argument_count(self, open: Size) -> Size? {
  claim every close in 0..@tokens.size {
    if is_pair(@tokens, open, close) { result == arguments_between(@tokens, open, close) }
  }

  claim result is none or any close in 0..@tokens.size { is_pair(@tokens, open, close) }

  closer = try @closers[open]

  inside = @outermost(open + 1, closer)
  var count: Size = 0, is_in_argument = false
  for done, at in inside {
    invariant count == argument_starts(@tokens, inside, done)
    invariant is_in_argument == (done > 0 and not is_comma(@tokens, inside[done - 1]))

    is_separator = @tokens[at].is_symbol(",")
    if not is_separator and not is_in_argument { count += 1 }
    is_in_argument = not is_separator
  }

  count
}

fn count_of(call: Str) -> Size? { Brackets(marks.tokenize(call, 1)).argument_count(0) }

expect count_of("()") == 0 and count_of("( )") == 0
expect count_of("(_a_, the rest of _b_) and then, (c, d)") == 2
expect count_of("(@G(1, 2), « 1, 2 », \{ a: 1, b: 2 }, _r_.[[A]], [0, 1))") == 5
expect count_of("(\"a, (b\", `,`, “c, d”)") == 3
expect count_of("(_a_, )") == 1
expect count_of("(_a_, @G(_b_)") is none
