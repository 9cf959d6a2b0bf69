// What the checker can find, and how it's worded.
import ./document { Place }
import ./links { Links }
import ./signature { Arity }

pub type Finding =
  | malformed_mark(text: Text)
  | unknown_label(reference: Text)
  | repeated_label(label: Text, first: Place)
  | repeated_operation(first_line: Int)
  | unknown_operation(name: Text)
  | unclosed_call(name: Text)  // of an operation or of a closure
  | wrong_argument_count(callee: Size, given: Size)
  | wrong_closure_call(variable: Text, arity: Arity, given: Size)
  | never_defined(variable: Text)
  | sometimes_undefined(variable: Text)
  | not_captured(variable: Text, closure: Place)
  | looks_like_step
  | else_without_if
  | outside_loop
  | jump_without_label
  | jump_to_other_algorithm
  | jump_across_closure
  | unreachable(last: Place?)  // `last` ends a run of several steps.

pub data Warning { line: Int, place: Place, finding: Finding }

pub fn Warning.at_step(links: Links, section: Size, step: Size, finding: Finding) -> Warning {
  Warning {
    line: links.sections[section].steps[step].line,
    place: Place { section, step },
    finding,
  }
}

// As in "12: Clamp, step 2.a: …".
pub fn Warning.text(self, links: Links) -> Text {
  claim terminates

  message = @finding.message(links)
  signature = links.sections[@place.section].signature else return "{@line}: {message}"
  if @place.step is none { return "{@line}: {signature.name}: {message}" }
  "{@line}: {signature.name}, step {links.step_number(@place)}: {message}"
}

fn Finding.message(self, links: Links) -> Text {
  match self {
    :malformed_mark(text) => "the mark that begins with {text} isn't closed properly"
    :unknown_label(reference) => "no step has the label in {reference}"
    :repeated_label(label, first) => "step {links.step_number(first)} already has the label {label}"
    :repeated_operation(line) => "this operation is already declared on line {line}"
    :unknown_operation(name) => "no heading declares the operation {name}"
    :unclosed_call(name) => "the call of {name} has no closing parenthesis"
    :wrong_argument_count(callee, given) => {
      declared = links.signature(callee)
      wrong_count(declared.name, declared.arity, given)
    }
    :wrong_closure_call(variable, arity, given) => wrong_count(variable, arity, given)
    :never_defined(variable) => "{variable} is never defined"
    :sometimes_undefined(variable) => "{variable} isn't defined on every path that leads here"
    :not_captured(variable, closure) =>
      "{variable} isn't captured by the closure in step {links.step_number(closure)}"
    :looks_like_step => "this line looks like a step, but is read as wording"
    :else_without_if => "this Else or Otherwise doesn't follow an If"
    :outside_loop => "this Break or Continue isn't in a loop"
    :jump_without_label => "a jump has to name its step by a label, as in [#name]"
    :jump_to_other_algorithm => "a jump can't lead into another algorithm"
    :jump_across_closure => "a jump can't lead into or out of a closure"
    :unreachable(none) => "this step can never be reached"
    :unreachable(some(last)) =>
      "the steps from here to {links.step_number(last)} can never be reached"
  }
}

fn wrong_count(callee: Str, arity: Arity, given: Size) -> Text {
  "{callee} takes {arity.expectation()}, but is given {given}"
}
