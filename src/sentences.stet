// Splits a step's wording into sentences, and those into phrases. `Splitter.boundary_at` has every
// rule about where one begins.
import unicode
import ./brackets { Brackets }
import ./headers
import ./marks { Token, has_variable }
import ./phrases { Phrase, Start, any_holds }
import ./terms { Term, begins, holds, key_of }

// What ends one phrase and begins the next.
table Boundary        | is_dropped: Bool {
  semicolon           | true  // or the comma of ", otherwise", and so within a sentence
  full_stop           | true
  bullet              | true   // before a capital If
  // Each of these is an If that begins a sentence, though no full stop comes straight before it.
  led_in_if           | false  // as in "But if"
  if_after_inner_stop | false  // as in "(See below.) If"
}

type Splitter {
  phrases: List<Phrase> = [],
  terms: List<Term> = [],  // of the phrase so far
  start: Start = :step,    // of that phrase
  is_in_assertion: Bool = false,
  is_in_list: Bool = false,  // whether a header may have led to bullets, since the last full stop
}

spec fn Splitter.has(self, name: Text) -> Bool { any_holds(@phrases, name) or holds(@terms, name) }

pub fn split(wording: [Token]) -> List<Phrase> {
  claim every name: Text {
    if has_variable(wording, name) { any_holds(result, name) }
  }

  positions = Brackets(wording).outermost(0, wording.size)
  var splitter = Splitter {}
  for index, at in positions {
    invariant every name: Text {
      if has_variable(wording[..positions.get(index) else wording.size], name) {
        splitter.has(name)
      }
    }

    next = positions.get(index + 1) else wording.size
    if begins_note(wording[at], wording.get(next), splitter.terms) {
      // A note is commentary to the end of its step, so it's all one term.
      splitter.terms.push(Term(wording[at..]))
      break
    }

    splitter.track_context(wording, at)
    boundary = splitter.boundary_at(wording, at, next)
    if boundary is some(found) { splitter.cross(found) }
    if boundary?.is_dropped == true { continue }
    splitter.add(Term(wording[at..next]), wording[at..], wording.get(next))
  }

  splitter.end_phrase()
  splitter.phrases
}

fn Splitter.track_context(edit self, wording: [Token], at: Size) {
  if begins_assertion(@terms.last_items(2)) { @is_in_assertion = true }
  if is_bullet(wording, at) and @terms.last_items(1).any(headers.can_end_header) {
    @is_in_list = true
  }
}

// `next` is the position of the term that follows the one at `at`.
fn Splitter.boundary_at(self, wording: [Token], at: Size, next: Size) -> Boundary? {
  claim if result?.is_dropped == true {
    wording[at].kind == :symbol and not wording[at].opens_group()
  }

  if wording[at].is_symbol(";") { return :semicolon }
  if is_comma_before_else(wording[at], wording.get(next)) and not @is_in_assertion {
    return :semicolon
  }

  if is_full_stop(wording, at, next, @terms) { return :full_stop }
  if is_bullet(wording, at) and begins_capital_if(wording[at + 2..]) { return :bullet }
  if @start != :mid_sentence and is_led_in_if(wording, at, @terms) { return :led_in_if }
  if is_if_after_inner_stop(wording, at) { return :if_after_inner_stop }
  none
}

fn Splitter.cross(edit self, boundary: Boundary) {
  claim every name: Text {
    if (old self).has(name) { @has(name) }
  }

  // Of an If's lead-in only the remarks are kept, as a sentence of their own.
  if boundary == :led_in_if { @terms.retain(term => term.key is not "but" | "only" | "*") }
  @end_phrase()
  @start = match boundary {
    :semicolon => :mid_sentence
    :bullet if @is_in_list => :list_item
    :bullet | :full_stop | :led_in_if | :if_after_inner_stop => :sentence
  }

  @is_in_assertion = false
  if @start == :sentence { @is_in_list = false }
}

fn Splitter.end_phrase(edit self) {
  claim every name: Text {
    if (old self).has(name) { any_holds(@phrases, name) }
  }

  if @terms.is_empty() { return }
  @phrases.push(Phrase { terms: fold_assertion(replace(edit @terms, [])), start: @start })
}

// `wording` begins with the term, and `following` begins the next one.
fn Splitter.add(edit self, take term: Term, wording: [Token], following: read Token?) {
  if @start != :mid_sentence and @terms.is_empty() {
    @terms += spell_out_if(term, wording, following)
  } else {
    @terms.push(term)
  }
}

fn is_comma_before_else(mark: Token, following: read Token?) -> Bool {
  mark.is_symbol(",") and following is some(word) and key_of(word) is "otherwise" | "else"
}

// `before` is the phrase so far.
fn is_full_stop(wording: [Token], at: Size, next: Size, before: [Term]) -> Bool {
  if not wording[at].is_symbol(".") { return false }
  following = wording.get(next) else return true

  // A dot with no space after it, as in "_r_.[[Key]]", never ends a sentence.
  if next == at + 1 { return false }
  first = following.reading().char_list().first() else panic("a token has a character")
  match before.last_items(3).map(term => term.key) {
    ["e", ".", "g"] | ["i", ".", "e"] | [.., "cf" | "vs" | "viz" | "resp" | "approx"] => false
    [.., "etc" | "."] => unicode.is_upper(first)
    // Any other abbreviation is known by the prose after it, as in "the max. size".
    else => not unicode.is_lower(first)
      or stock_openers.has(following.reading())
      or begins_with_word_and_if(wording[next..])
  }
}

const stock_openers: List<Text> = [
  "let", "if", "unless", "else", "otherwise", "for", "while", "repeat", "return", "throw", "go",
  "jump", "break", "continue", "when", "whenever", "optionally",
]

// Whether the token at `at` is a bullet that begins a line.
fn is_bullet(wording: [Token], at: Size) -> Bool {
  wording[at].kind == :symbol
    and wording[at].text is "-" | "*" | "+" | "•" | "◦" | "‣" | "▪"
    and wording.get(at + 1)?.kind == :space
    and wording.get(at - 1) is some(gap)
    and gap.kind == :space
    and gap.text.has('\n')
}

// "If-Match" is a name.
fn begins_capital_if(wording: [Token]) -> Bool {
  wording.first() is some(first)
    and first.kind == :word
    and first.text is "If" | "IF"
    and wording.get(1)?.text != "-"
}

// Whether the token at `at` is an If that only "But", "Only", bold marks or remarks in parentheses
// keep from being first. `before` is its sentence so far.
fn is_led_in_if(wording: [Token], at: Size, before: [Term]) -> Bool {
  if before.is_empty() or not wording[at].is_word("if") { return false }
  size = if at >= 2 and begins_bold_if(wording[at - 2..]) {
    2
  } else {
    Int(at >= 2 and begins_with_word_and_if(wording[at - 2..]))
  }

  before[..before.size - size].find_last_where(term => term.key != "(") is none
}

// "But if" or "Only if".
fn begins_with_word_and_if(wording: [Token]) -> Bool {
  [first, gap, second, ..] = wording else return false
  (first.is_word("but") or first.is_word("only")) and gap.kind == :space and second.is_word("if")
}

fn begins_bold_if(wording: [Token]) -> Bool {
  wording.first_items(5).map(token => token.text.lower_ascii()) is ["*", "*", "if", "*", "*"]
}

// Whether the token at `at` is a capital If, after a full stop in quotes or parentheses.
fn is_if_after_inner_stop(wording: [Token], at: Size) -> Bool {
  if not begins_capital_if(wording[at..]) or wording.get(at - 1)?.kind != :space { return false }
  before = wording[..at - 1]
  stop = before.find_last_where(token => token.text is not "\"" | "'" | "’" | "”" | ")")
    else return false
  before[stop].text == "." and stop < before.size - 1
}

// As a sentence's first term, "When" stands for "If", and "Optionally" for "If it's wanted,".
// `wording` begins with that term.
fn spell_out_if(take first: Term, wording: [Token], following: read Token?) -> List<Term> {
  claim every name: Text { holds(result, name) == has_variable(first.variables, name) }

  line = first.token.line
  is_optional = first.key == "optionally"
    or (first.key == "(" and wording.first_items(3).map(key_of) is [_, "optional", ")"])
  if not is_optional and first.key is not "when" | "whenever" { return [first] }

  var terms: List<Term> = [Term.implied("if", :word, line)]
  if is_optional {
    terms.push(first)
    if following?.text != "," { terms.push(Term.implied(",", :symbol, line)) }
  }

  terms
}

// Whether a step is all one NOTE.
pub fn is_note(wording: [Token]) -> Bool {
  first = wording.find_where(token => token.kind != :space) else return false
  begins_note(wording[first], wording[first + 1..].first_where(token => token.kind != :space), [])
}

// After other words it takes capitals, since "If _a_ has a note: return" isn't commentary.
fn begins_note(word: Token, following: read Token?, before: [Term]) -> Bool {
  following is some(mark)
    and mark.is_symbol(":")
    and key_of(word) == "note"
    and (word.text == "NOTE" or before.last()?.token.kind is none | some(:symbol))
}

fn begins_assertion(terms: [Term]) -> Bool { begins(terms, ["assert", ":"]) }

// Makes one term of all that follows "Assert:" in a phrase, so that no stock phrase is found there.
fn fold_assertion(take terms: List<Term>) -> List<Term> {
  claim every name: Text { holds(result, name) == holds(old terms, name) }

  for start in 2..terms.size {
    if not begins_assertion(terms[start - 2..]) { continue }
    asserted = terms.split_off(start)
    terms.push(Term.for_assertion(terms[start - 2], asserted))
    break
  }

  terms
}
