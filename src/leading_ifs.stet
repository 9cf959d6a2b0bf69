// Finds the Ifs that begin a sentence, though they don't come straight after a full stop.
import ./marks { Token }
import ./terms { Term }

// Whether the token at `at` is an If that only "But", "Only", bold marks or remarks in parentheses
// keep from being first. `before` is its sentence so far.
pub fn follows_lead_in(wording: [Token], at: Size, before: [Term]) -> Bool {
  if before.is_empty() or not wording[at].is_word("if") { return false }
  size = if at >= 2 and begins_bold_if(wording[at - 2..]) {
    2
  } else {
    Int(at >= 2 and begins_with_word_and_if(wording[at - 2..]))
  }

  before[..before.size - size].find_last_where(term => term.key != "(") is none
}

// "But if" or "Only if".
pub fn begins_with_word_and_if(wording: [Token]) -> Bool {
  [first, gap, second, ..] = wording else return false
  (first.is_word("but") or first.is_word("only")) and gap.kind == :space and second.is_word("if")
}

fn begins_bold_if(wording: [Token]) -> Bool {
  wording.first_items(5).map(token => token.text.lower_ascii()) is ["*", "*", "if", "*", "*"]
}

// Whether the token at `at` is a capital If, after a full stop in quotes or parentheses.
pub fn follows_enclosed_stop(wording: [Token], at: Size) -> Bool {
  if not begins_capital_if(wording[at..]) or wording.get(at - 1)?.kind != :space { return false }
  before = wording[..at - 1]
  stop = before.find_last_where(token => token.text is not "\"" | "'" | "’" | "”" | ")")
    else return false
  before[stop].text == "." and stop < before.size - 1
}

// Whether the token at `at` is a bullet that begins a line.
pub fn is_bullet(wording: [Token], at: Size) -> Bool {
  wording[at].kind == :symbol
    and wording[at].text is "-" | "*" | "+" | "•" | "◦" | "‣" | "▪"
    and wording.get(at + 1)?.kind == :space
    and wording.get(at - 1) is some(gap)
    and gap.kind == :space
    and gap.text.has('\n')
}

pub fn is_bullet_before_if(wording: [Token], at: Size) -> Bool {
  is_bullet(wording, at) and begins_capital_if(wording[at + 2..])
}

// "If-Match" is a name.
fn begins_capital_if(wording: [Token]) -> Bool {
  wording.first() is some(first)
    and first.kind == :word
    and first.text is "If" | "IF"
    and wording.get(1)?.text != "-"
}
