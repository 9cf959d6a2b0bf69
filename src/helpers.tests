import ./checks
import ./document
import ./links { Links }
import ./marks
import ./phrases
import ./terms { Term }

// The warnings about a document, each with its line.
pub fn warnings_of(source: Str) -> List<Text> {
  sections = document.parse(source) catch e { panic("line {e.line}: {e.problem.message}") }
  links = Links(sections)
  checks.run(links).map(warning => warning.text(links))
}

// The warnings about an algorithm with these steps, without their lines.
pub fn warnings_about(steps: Str) -> List<Text> {
  warnings_of("# @F(_p_)\n{steps}").map(text => Text(text.cut_text("F, step ").1 else text))
}

// The same, for steps with closures in shorthand. <(_v_)|_p_> stands for a closure that takes _v_
// and captures _p_, and <|_p_> for one "with no parameters".
pub fn closure_warnings(steps: Str) -> List<Text> {
  written = steps
    .replace("<|", "a new Abstract Closure with no parameters|")
    .replace("<", "a new Abstract Closure with parameters ")
    .replace("|", " that captures ")
    .replace(">", " and performs the following steps when called")
  warnings_about(written)
}

// The terms of the first phrase in some wording.
pub fn terms_of(wording: Str) -> List<Term> { phrases.split(marks.tokenize(wording, 1))[0].terms }

pub fn keys(terms: [Term]) -> Text { terms.map(term => term.key).join(" ") }
