// Pairs up brackets, so that a comma inside them splits neither a call nor a phrase.
import ./marks { Token }

pub type Brackets { tokens: [Token], closers: List<Size?> }

// Any closing bracket closes the nearest open one, since an interval may be written [0, 1). A
// bracket without a partner is ordinary punctuation.
pub fn Brackets.new(tokens: [Token]) -> Brackets {
  var closers = List<Size?>.filled(tokens.size, none), open = List<Size>()
  for at, token in tokens {
    if token.opens_group() { open.push(at) }
    if token.closes_group() and open.pop() is some(opener) { closers[opener] = at }
  }

  Brackets { tokens, closers }
}

// The positions in `from..to` that aren't spaces. A group in brackets counts as its opener alone.
pub fn Brackets.outermost(self, from: Size, to: Size) -> List<Size> {
  var positions = List<Size>(), at = from
  while at < to {
    if @tokens[at].kind != :space { positions.push(at) }
    at = (@closers[at] else at) + 1
  }

  positions
}

// Counts the arguments in the parentheses that open at `open`, or returns none if they never close.
// A stray comma doesn't make an argument.
pub fn Brackets.argument_count(self, open: Size) -> Size? {
  inside = @outermost(open + 1, try @closers[open])
  inside.split_where(at => @tokens[at].is_symbol(",")).count(argument => not argument.is_empty())
}

fn count_of(call: Str) -> Size? { Brackets(marks.tokenize(call, 1)).argument_count(0) }

expect count_of("()") == 0 and count_of("( )") == 0
expect count_of("(_a_, the rest of _b_) and then, (c, d)") == 2
expect count_of("(@G(1, 2), « 1, 2 », \{ a: 1, b: 2 }, _r_.[[A]], [0, 1))") == 5
expect count_of("(\"a, (b\", `,`, “c, d”)") == 3
expect count_of("(_a_, )") == 1
expect count_of("(_a_, @G(_b_)") is none
