import ./checks
import ./clauses
import ./document
import ./links { Links }
import ./marks
import ./phrases
import ./terms { Term }

// The warnings about a document, each with its line.
pub fn warnings_of(source: Str) -> List<Text> {
  sections = document.parse(source) catch e { panic("line {e.line}: {e.problem.message}") }
  links = Links(sections)
  checks.run(links).map(warning => warning.text(links))
}

// The warnings about an algorithm with these steps, without their lines.
pub fn warnings_about(steps: Str) -> List<Text> {
  warnings_of("# @F(_p_)\n{steps}").map(text => Text(text.cut_text("F, step ").1 else text))
}

// The same, for steps with closures in shorthand. <(_v_)|_p_> stands for a closure that takes _v_
// and captures _p_, and <|_p_> for one "with no parameters".
pub fn closure_warnings(steps: Str) -> List<Text> {
  written = steps
    .replace("<|", "a new Abstract Closure with no parameters|")
    .replace("<", "a new Abstract Closure with parameters ")
    .replace("|", " that captures ")
    .replace(">", " and performs the following steps when called")
  warnings_about(written)
}

// The terms of the first phrase in some wording.
pub fn terms_of(wording: Str) -> List<Term> { phrases.split(marks.tokenize(wording, 1))[0].terms }

pub fn keys(terms: [Term]) -> Text { terms.map(term => term.key).join(" ") }

// Writes each clause as its kind and its uses, after a > for each level of depth.
pub fn shape(source: Str) -> Text {
  steps = document.parse("# @F()\n{source}")[1].steps
  parts = clauses.outline(steps).map(clause => {
    kind = match clause.kind {
      :action(:define(names)) => "let:{names.join("")}"
      :action(:jump(some(target))) => "jump:{target.text}"
      :action(action) => "{action}"
      else => "{clause.kind}"
    }

    "{">".repeat(clause.depth)}{kind.trim_prefix(":")}{clause.uses.map(use => use.text).join("")}"
  })

  parts.join(" ")
}

// Each of these is a whole sentence, with any Else of its own. Each $ ends a value or a condition.
pub const whole_sentences: List<Text> = [
  "Let _x_ be _a_$",
  "Let _x_ be 1 if _a_$; otherwise _b_",
  "Throw an error unless _a_$",
  "If _a_$, return _b_",
  "If _a_$, then let _x_ be _b_",
  "Unless _a_$, log it and break",
  "If _a_$, let _x_ be 1; otherwise, let _y_ be _b_",
  "If _a_$, wait. Otherwise, continue",
  "If _a_$, wait. Let _x_ be 1. Else if _b_, wait. Let _y_ be 1. Else, go to step [#a]",
  "Return if _a_$. That's rare. Otherwise, let _x_ be _b_",
  "Log it if _a_$; otherwise, let _x_ be _b_",
  "While _a_$, let _x_ be _b_",
  "For each _y_ of _a_$, if _y_, break; else, log _b_",
]

// What may follow the word If in a whole sentence.
pub fn rest_of_if() -> Text {
  each(
    whole_sentences.filter_map(text => text.strip_prefix("If ").map(own => own.replace("$", "")))
      + ["_a_", "_a_, then return", "there is an _e_ such that _e_, then log _e_ and break"]
  )
}

// Steps in which a sentence can stand, in place of the $.
pub const contexts: List<Text> = [
  "1. $.",
  "1. \{#a} $.\n1. Else, let _z_ be 2.",
  "1. Wait. $. Return _x_.",
  "1. If _c_, let _z_ be 1. $. Otherwise, break.",
  "1. Let _z_ be 1 if _c_. $.",
  "1. If _c_, wait.\n1. Else, wait. $.",
  "1. $:\n  1. Let _z_ be 1.\n1. Otherwise, return.",
]

pub fn in_any_case(words: Str) -> Text {
  each(Text(words), words.lower_ascii(), words.upper_ascii())
}
