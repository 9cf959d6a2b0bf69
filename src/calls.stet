// Says what a call is, whether it's of an operation or of a closure. operation_calls.stet and
// closure_calls.stet each compare that with what their kind of callee takes.
import ./brackets { Brackets }
import ./marks { Token }
import ./signature { Arity }

pub type Call = closed(given: Size) | unclosed

// Whether the name at `at` is called with `given` arguments.
pub spec fn is_call(tokens: [Token], at: Int, given: Int) -> Bool {
  0 <= at < tokens.size - 1 and tokens[at + 1].is_symbol("(") and any close in 0..tokens.size {
    brackets.is_pair(tokens, at + 1, close)
      and given == brackets.arguments_between(tokens, at + 1, close)
  }
}

pub spec fn is_wrong_count(arity: Arity, given: Int) -> Bool {
  given < arity.fewest or (arity.most is some(most) and given > most)
}

// The name at `at` is a call only if a parenthesis touches it. Otherwise it's just a mention.
pub fn parse(groups: Brackets, at: Size) -> Call? {
  claim every given: Size {
    (result == :closed(given)) == is_call(groups.tokens, at, given)
  }

  if not (try groups.tokens.get(at + 1)).is_symbol("(") { return none }
  given = groups.argument_count(at + 1) else return :unclosed
  :closed(given)
}
