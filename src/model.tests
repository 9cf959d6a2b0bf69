// Compares the checker with a model on random algorithms. The model never sees their text. It runs
// a tree of statements every way that it can go, and notes what's defined at each step.
import random
import ./checks
import ./document
import ./links { Links }

type Form =
  | prose
  | note  // This only stands before an Else, and begins its path.
  | define
  | leave
  | break_loop
  | continue_loop
  | jump
  | last_condition  // Its body is one statement, which is written before it.
  | branch
  | other_branch
  | otherwise
  | optional
  | for_each
  | while_loop
  | endless_loop
  | closure  // This becomes prose, a Let or a Return that has a closure.

// Variables are numbered, and a set of them is a bit mask. Variable 0 is the parameter.
const variable_count = 4
const only_parameter = 1

type Statement {
  step: Int,  // The statements on one line, with any header, have the same step.
  form: Form,
  wording: Text,     // A jump's target is written as "[#]".
  joint: Text = "",  // What joins it to the statement before it on its line.
  used: List<Int>,
  defined: Int,
  is_found: Bool = false,  // whether `defined` is a sought name that its body begins with
  target: Int,             // The step to jump to, modulo the number of steps.
  body: List<Statement> = [],
  alternative: List<Statement> = [],  // The Else that follows, if any, after its NOTEs.
  closures: List<Routine> = [],       // The one that it makes, if any.
}

// The algorithm or a closure. `given` is what it begins with, and `defined` is all that it ever
// has.
type Routine { steps: List<Statement>, first_step: Int, given: Int, defined: Int }

type Generator {
  rng: random.Rng,
  numbers: List<List<Int>> = [],
  routines: List<Int> = [],  // For each step, the first step of its routine.
  routine: Int = 0,
  defined: Int = only_parameter,
}

const simple_forms: List<Form> = [:prose, :prose, :define, :define, :define, :define, :leave, :jump]
const loop_exits: List<Form> = [:break_loop, :continue_loop]

const block_forms: List<Form> = [
  :branch,
  :branch,
  :branch,
  :optional,
  :for_each,
  :while_loop,
  :endless_loop,
  :closure,
]

// In these wordings, each $ is a variable. A % is one that can be used in the rest of the wording,
// and a ^ is also defined where the condition holds.
const fixed_values: List<Text> = [
  "$",
  "$ and $",
  "$ or $",
  "the last element of $, if any",
  "the last element, if any, of $",
  "the last element if any (see $)",
  "$, as if by $",
  "the time when $ was optionally made",
  "$ (if $ is 0) or \"if not\"",
]

const chosen_values: List<Text> = [
  "$ if $ is 0, and $ otherwise",
  "$ if $ is 0, and $ otherwise (see $)",
  "$, or $ if $ is 0",
  "$, or $ unless $ is 0, 1, or 2",
  "$ as if by a getter, or $ if $ is 0",
]

// A Throw can't choose its value in these ways.
const listed_values: List<Text> = [
  "$ if $ is 0; $ otherwise",
  "$ unless $ is 0, 1, or 2; the sum of $ and $ otherwise (see $)",
  "$ if $ is 0; $ if $ is 1; and $ otherwise",
  "$ if $ is 0; $ if $ is 1, and $ otherwise",
]

// Only a Let can choose its value in these ways.
const let_values: List<Text> = [
  "$ if $ is 0; otherwise $",
  "$ unless $ is 0, else $",
  "$ if any element of $ is 0, 1, or 2; otherwise, the sum of $ and $",
  "$ if $ is 0, $ if $ is 1, otherwise $",
  "$ if $ is 0; $ if $ is 1; else $",
  "$ if $ is 0; else $ if $ is 1; else $",
  "$, or $ if $ is 0; otherwise $",
  "$ if $ is 0; else $ if $ is 1; $ otherwise",
]

// Only a Return or a Throw that's a whole sentence chooses its value in these ways.
const returned_values: List<Text> = [
  "the first element of $, if any; otherwise $",
  "the first element of $, if any, otherwise $",
  "the first element of $, if any; otherwise (see $), return $",
  "$ when $ is 0; else, throw $",
  "$ when $ is 0; $ when $ is 1; otherwise $ when $ is 2; otherwise $",
  "$ when $ is 0; otherwise, if $ is 1, return $; otherwise, log $ and return $",
]

const last_conditions: List<Text> = [
  "if $ is 0",
  "unless $ is 0, 1, or 2",
  "if any element of $ is 0",
  "if any \"key\" is in $",
  "if $ is 0, or if $ is 1",
  "if $ is read as if by a getter",
  "if $ is 0 and return is allowed",
  "unless $ is 0 and throw is allowed, or $ is 1",
  "if $ contains an item % such that $ is 0, or $ is 1",
]

const branches: List<Text> = [
  "If $ is 0, 1, or 2, then",
  "If the first element of $, if any, is 0,",
  "If $ is 0 and return is allowed,",
  "Unless $ is 0 and return is allowed then",
  "If $ is 0:",
  "When $ is 0,",
  "whenever $ is 0 and return is allowed, then",
  "Optionally,",
  "optionally",
  "(Optional)",
  "(optional),",
  "If $ contains an item ^ such that $ is not $,",
  "When $ is 0, $ is 1, and there exists an item ^ of $ such that $ is 0, then",
  "If there is no item % such that $ is 0, 1, or $,",
  "If $ is 0 or there is an item % such that $ is 0, then",
  "Unless there exists an item % such that $ is 0:",
]

const while_loops: List<Text> = [
  "Repeat, while $ is 4,",
  "Repeat, until $ is 4 and return is allowed,",
  "While $ is 4 and return is allowed do",
  "While there is an item ^ in $ such that $ is 4,",
  "Repeat, until there is an item % such that $ is 4,",
]

// The & is a parameter.
const closures: List<Text> = [
  "a closure with no parameters that performs the following steps:",
  "a closure with no parameters that captures $, $, and $ and performs the following steps:",
  "a Closure with parameters (&) that captures nothing and performs the following steps:",
  "a closure with parameters (&) that captures $ and performs the following steps when called:",
]

const header_ends: List<Text> = [",", ":", " do", ", do", " then"]

const prose: List<Text> = [
  "ponder $",
  "ponder $, if any",
  "ponder $ if $ is 0",
  "ponder $ if it's 0 and return is allowed",
  "ponder \"this and return\" (and return $)",
  "Assert: we close $ and return normally",
  "assert: if $ is 0, let $ be 1, otherwise break",
  "Assert: $ is the largest number % such that $ is 0, otherwise $",
]

fn Generator.one_of(edit self, choices: [Text]) -> Text { choices[@rng.below(choices.size)] }

fn Generator.value(edit self, choices: [Text], may_choose: Bool) -> Text {
  if may_choose and @rng.below(2) == 0 { @one_of(choices) } else { @one_of(fixed_values) }
}

fn Generator.template(edit self, form: Form, defined: Int, may_choose: Bool) -> Text {
  match form {
    :prose => @one_of(prose)
    :note => @one_of(["NOTE: $ is rare", "Note: If $ is 0, return. Let $ be 1"])
    :define if may_choose and @rng.below(8) == 0 => "let % be a number such that $ is 0, 1, or $"
    :define =>
      "let _v{defined}_ be {@value(chosen_values + listed_values + let_values, may_choose)}"
    :leave if @rng.below(4) == 0 => "return to the caller"
    :leave if @rng.below(2) == 0 => "throw {@value(chosen_values, may_choose)}"
    :leave => "return {@value(chosen_values + listed_values, may_choose)}"
    :break_loop => "break"
    :continue_loop => "continue"
    :jump => "go to step [#]"
    :last_condition => @one_of(last_conditions)
    :branch => @one_of(branches)
    :other_branch => @one_of(["Else if $ is 3,", "Else if there is an item ^ such that $ is 3,"])
    :otherwise => "Otherwise,"
    :optional => "Should $ allow it:"
    :for_each =>
      "For each item _v{defined}_ of {@one_of(["$", "$ and return values"])}{@one_of(header_ends)}"
    :while_loop => @one_of(while_loops)
    :endless_loop => "Repeat,"
    :closure => @one_of(closures)
  }
}

fn Generator.pick(edit self, forms: [Form]) -> Form { forms[@rng.below(forms.size)] }

fn Generator.simple_form(edit self, is_in_loop: Bool) -> Form {
  @pick(if is_in_loop { simple_forms + loop_exits } else { simple_forms })
}

fn Generator.bare(edit self, form: Form, may_choose: Bool = true) -> Statement {
  defined = 1 + @rng.below(variable_count - 1)
  @fill(form, @template(form, defined, may_choose), defined)
}

fn Generator.fill(edit self, form: Form, template: Str, defined: Int) -> Statement {
  is_found = template.has('^')
  if is_found or form is :define | :for_each { @defined |= 1 << defined }
  var wording = "", used = List<Int>(), is_local = false
  for at, piece in template.split('$').list() {
    if at > 0 {
      variable = @rng.below(variable_count)
      if not (is_local and variable == defined) { used.push(variable) }
      wording.add("_v{variable}_")
    }

    if piece.has('%') or piece.has('^') { is_local = true }
    wording.add(piece.replace("%", "_v{defined}_").replace("^", "_v{defined}_"))
  }

  Statement {
    step: @numbers.size - 1,
    form,
    wording,
    used,
    defined,
    is_found,
    target: @rng.below(1000),
  }
}

// A statement with no substeps. Some of those that do something are given a condition.
fn Generator.simple(edit self, form: Form) -> Statement {
  if form == :prose or @rng.below(4) > 0 { return @bare(form) }
  body: List<Statement> = [@bare(form, may_choose: false)]
  Statement { ..@bare(:last_condition), body }
}

// One statement with no substeps, or several that are joined. Break and Continue have to end
// theirs.
fn Generator.line(edit self, first: Form, is_in_loop: Bool) -> List<Statement> {
  var line: List<Statement> = [@simple(first)]
  while not loop_exits.has(line[line.size - 1].form) and @rng.below(3) == 0 {
    form = @simple_form(is_in_loop)
    joints = joints_between(line[line.size - 1], form)
    if not joints.is_empty() {
      line.push(Statement { ..@simple(form), joint: @one_of(joints) })
    }
  }

  line
}

// A statement that makes a closure, whose steps are the substeps of `number`.
fn Generator.maker(edit self, number: [Int]) -> Statement {
  var statement = @bare(:closure)
  statement.form = @pick([:prose, :define, :define, :leave])
  if statement.form == :define { @defined |= 1 << statement.defined }
  parameter = @rng.below(variable_count)
  var given = if statement.wording.has('&') { 1 << parameter } else { 0 }
  for captured in statement.used { given |= 1 << captured }
  verb: Text = match statement.form {
    :define => "let _v{statement.defined}_ be"
    :leave => "return"
    else => "queue"
  }

  statement.wording = "{verb} {statement.wording.replace("&", "_v{parameter}_")}"
  first_step = @numbers.size
  outer_defined = replace(edit @defined, given)
  outer_routine = replace(edit @routine, first_step)
  steps = @block(number, false)
  @routine = outer_routine
  defined = replace(edit @defined, outer_defined)
  statement.closures.push(Routine { steps, first_step, given, defined })
  statement
}

fn joints_between(previous: Statement, next: Form) -> List<Text> {
  // After a return or a jump, a semicolon would begin a comment or an alternative.
  var joints: List<Text> = if previous.form is :leave | :jump { [] } else { [";"] }
  if next == :prose { return joints }

  // Anything but a semicolon would carry on the assertion.
  if previous.wording.lower_ascii().starts_with("assert:") { return joints + ["; and", "; then"] }
  joints += [", and", ", then", ", and then", "; and", "; then"]

  // Without a comma, the next word could be part of a condition.
  if not previous.wording.contains("if any") { joints += [" then", " and then"] }
  if not previous.wording.contains("if ") and not previous.wording.contains("unless ") {
    joints += [" and", " and"]
  }

  joints
}

fn Generator.block(edit self, parent: [Int], is_in_loop: Bool) -> List<Statement> {
  var block = List<Statement>(), position = 0
  for _ in 0..=@rng.below(if parent.is_empty() { 6 } else { 3 }) {
    is_block = parent.size < 3 and @rng.below(5) < 2
    form = if is_block { @pick(block_forms) } else { @simple_form(is_in_loop) }
    block += @step(form, parent, edit position, is_in_loop)
  }

  block
}

fn Generator.step(
  edit self,
  form: Form,
  parent: [Int],
  edit position: Int,
  is_in_loop: Bool,
) -> List<Statement> {
  position += 1
  var number = copy parent
  number.push(position)
  @numbers.push(number)
  @routines.push(@routine)
  if form == :note { return [@bare(form)] }
  if form == :closure { return [@maker(number)] }
  if form == :leave and @rng.below(3) == 0 {
    return [@fill(form, @one_of(["return ", "throw "]) + @one_of(returned_values), 0)]
  }

  if simple_forms.has(form) or loop_exits.has(form) { return @line(form, is_in_loop) }

  var statement = @bare(form)
  is_body_in_loop = is_in_loop or form is :for_each | :while_loop | :endless_loop
  if form is not :optional | :endless_loop and @rng.below(3) == 0 {
    inner = @simple_form(is_body_in_loop)
    statement.body = if number.size < 4 and @rng.below(6) == 0 {
      [@maker(number)]
    } else {
      @line(inner, is_body_in_loop)
    }
  } else {
    statement.body = @block(number, is_body_in_loop)
  }

  if form is :branch | :other_branch and @rng.below(3) > 0 {
    next = @pick([:other_branch, :otherwise, :otherwise])
    while @rng.below(4) == 0 {
      statement.alternative += @step(:note, parent, edit position, is_in_loop)
    }

    statement.alternative += @step(next, parent, edit position, is_in_loop)
  }

  [statement]
}

fn wording(statement: Statement, step_count: Int) -> Text {
  own = statement.wording.replace("[#]", "[#s{statement.target % step_count}]")
  if statement.form == :last_condition {
    "{wording(statement.body[0], step_count)} {own}"
  } else {
    own
  }
}

fn line_wording(line: [Statement], step_count: Int) -> Text {
  line.map(statement => "{statement.joint} {wording(statement, step_count)}").join("")
}

fn written(block: [Statement], indent: Str, step_count: Int) -> Text {
  var text = ""
  for line in block.chunks_by(statement => statement.step) {
    statement = line[0]
    text.add("{indent}1. \{#s{statement.step}}{line_wording(line, step_count)}")
    if statement.body.is_empty() or statement.form == :last_condition {
      text.add(end_of_line(statement, indent, step_count))
    } else if statement.body[0].step == statement.step {
      text.add(line_wording(statement.body, step_count))
      text.add(end_of_line(statement.body[0], indent, step_count))
    } else {
      text.add("\n{written(statement.body, "{indent}  ", step_count)}")
    }

    text.add(written(statement.alternative, indent, step_count))
  }

  text
}

fn end_of_line(statement: Statement, indent: Str, step_count: Int) -> Text {
  [closure] = statement.closures else return ".\n"
  "\n{written(closure.steps, "{indent}  ", step_count)}"
}

type Ending = finished | broke | continued | jumped(step: Int)
type Outcome { ending: Ending, defined: Int }
type Fault = sometimes_undefined | never_defined | not_captured(maker: Int)

type Run {
  routines: List<Int>,
  reached: Set<Int> = Set(),
  undefined: Map<(Int, Int), Fault> = Map(),  // by step and variable
  bad_jumps: Set<Int> = Set(),
  begun: Set<Int> = Set(),  // the routines that have been run
}

// Where a jump leads, unless that's in another routine.
fn Run.target(self, jump: Statement) -> Int? {
  step = jump.target % @routines.size
  if @routines[step] == @routines[jump.step] { step } else { none }
}

fn has_step(block: [Statement], step: Int) -> Bool {
  block.any(
    each => each.step == step or has_step(each.body, step) or has_step(each.alternative, step)
  )
}

// After a jump, `sought` is the step to start from.
fn Run.block(edit self, block: [Statement], defined: Int, sought: Int?) -> Set<Outcome> {
  if block.is_empty() { return Set.of([Outcome { ending: :finished, defined }]) }
  if sought is some(step) and not has_step(block[..1], step) {
    return @block(block[1..], defined, sought)
  }

  var outcomes = Set<Outcome>()
  for outcome in @statement(
    block[0],
    defined,
    if sought == block[0].step { none } else { sought },
  ) {
    if outcome.ending == :finished {
      outcomes.add_all(@block(block[1..], outcome.defined, none))
    } else {
      outcomes.add(outcome)
    }
  }

  outcomes
}

fn Run.visit(edit self, statement: Statement, defined: Int) {
  @reached.add(statement.step)
  for variable in statement.used {
    if not has(defined, variable) {
      @undefined[(statement.step, variable)] = :sometimes_undefined
    }
  }

  for closure in statement.closures { @every_way(closure) }
}

fn has(variables: Int, variable: Int) -> Bool { (variables & (1 << variable)) != 0 }

fn Run.statement(edit self, statement: Statement, defined: Int, sought: Int?) -> Set<Outcome> {
  if statement.form is :for_each | :while_loop | :endless_loop {
    return @repeat(statement, defined, sought)
  }

  if sought is some(step) {
    part = if has_step(statement.body, step) { statement.body } else { statement.alternative }
    return @block(part, defined, sought)
  }

  @visit(statement, defined)
  match statement.form {
    :prose | :note => Set.of([Outcome { ending: :finished, defined }])
    :define => Set.of([Outcome { ending: :finished, defined: defined | (1 << statement.defined) }])
    :leave => Set()
    :break_loop => Set.of([Outcome { ending: :broke, defined }])
    :continue_loop => Set.of([Outcome { ending: :continued, defined }])
    :jump => {
      ending: Ending = if @target(statement) is some(step) { :jumped(step) } else { :finished }
      Set.of([Outcome { ending, defined }])
    }
    :otherwise => @block(statement.body, defined, none)
    else => @block(statement.body, defined | statement.given_to_body(), none)
      .union(@block(statement.alternative, defined, none))
  }
}

fn Statement.given_to_body(self) -> Int {
  if @form == :for_each or @is_found { 1 << @defined } else { 0 }
}

fn Run.repeat(edit self, statement: Statement, defined: Int, sought: Int?) -> Set<Outcome> {
  var outcomes = Set<Outcome>(), tried = Set<Int>()
  var pending: List<Outcome> = if sought is none {
    [Outcome { ending: :continued, defined }]
  } else {
    @block(statement.body, defined, sought).keys()
  }

  while pending.pop() is some(outcome) {
    match outcome.ending {
      :jumped(_) => _ = outcomes.add(outcome)
      :broke => _ = outcomes.add(Outcome { ..outcome, ending: :finished })
      :finished | :continued => if tried.add(outcome.defined) {
        @visit(statement, outcome.defined)
        if statement.form != :endless_loop {
          outcomes.add(Outcome { ..outcome, ending: :finished })
        }

        pending += @block(statement.body, outcome.defined | statement.given_to_body(), none).keys()
      }
    }
  }

  outcomes
}

// These are reported even where they can't be reached. `outside` is what the routines around have.
fn Run.note_misplaced(edit self, block: [Statement], routine: Routine, outside: Int) {
  for statement in block {
    for variable in statement.used.filter(variable => not has(routine.defined, variable)) {
      @undefined[(statement.step, variable)] = if has(outside, variable) {
        :not_captured(routine.first_step - 1)
      } else {
        :never_defined
      }
    }

    if statement.form == :jump and @target(statement) is none { @bad_jumps.add(statement.step) }
    @note_misplaced(statement.body + statement.alternative, routine, outside)
    for closure in statement.closures {
      @note_misplaced(closure.steps, closure, outside | routine.defined)
    }
  }
}

fn Run.every_way(edit self, routine: Routine) {
  if not @begun.add(routine.first_step) { return }
  var tried = Set<Outcome>()
  var pending: List<Outcome> = [
    Outcome { ending: :jumped(routine.first_step), defined: routine.given },
  ]
  while pending.pop() is some(outcome) {
    if outcome.ending is :jumped(step) and tried.add(outcome) {
      pending += @block(routine.steps, outcome.defined, step).keys()
    }
  }
}

fn compare(seed: u64) {
  var generator = Generator { rng: random.new(seed) }
  steps = generator.block([], false)
  algorithm = Routine { steps, first_step: 0, given: only_parameter, defined: generator.defined }
  step_count = generator.numbers.size
  var run = Run { routines: generator.routines }
  run.every_way(algorithm)
  run.note_misplaced(algorithm.steps, algorithm, 0)

  sections = document.parse("# @F(_v0_)\n{written(algorithm.steps, "", step_count)}")
  expect sections[1].steps.map(step => step.number) == generator.numbers

  var reached = Set.of(List.filled_by(step_count, step => step))
  var undefined = Map<(Int, Int), Fault>(), bad_jumps = Set<Int>()
  for warning in checks.run(Links(sections)) {
    step = warning.place.step else panic("there's no description to warn about")
    expect warning.line == step + 2
    match warning.finding {
      :unreachable(last) => reached.retain(each => not step <= each <= (last?.step else step))
      :jump_across_closure => _ = bad_jumps.add(step)
      :never_defined(name) => add_fault(edit undefined, step, name, :never_defined)
      :sometimes_undefined(name) => add_fault(edit undefined, step, name, :sometimes_undefined)
      :not_captured(name, closure) =>
        add_fault(edit undefined, step, name, :not_captured(closure.step else panic("it's a step")))
      else => panic("unexpected warning: {warning.finding}")
    }
  }

  expect reached == run.reached
  expect undefined == run.undefined
  expect bad_jumps == run.bad_jumps
}

fn add_fault(edit faults: Map<(Int, Int), Fault>, step: Int, name: Str, fault: Fault) {
  key = (step, Int(name[2] - '0'))
  expect not faults.has(key)
  faults[key] = fault
}

test "the checker warns exactly where running every path goes wrong" { compare(u64(each(0..1500))) }

test "the same holds for other seeds" (seed: u64) { compare(seed) }
