// Compares callees.stet with a model, on random algorithms that keep defining and calling _f_. The
// model never sees their text. It runs them every way that they can go, with the value of _f_.
import random
import ./checks
import ./document
import ./links { Links }

type Form = call | let_other | set_part | leave | branch | while_loop | let_closure | queue_closure

type Statement {
  line: Int,
  form: Form,
  count: Int,        // of a call's arguments or a closure's parameters
  captures: Bool,    // Otherwise a closure has _f_ as a parameter.
  is_set: Bool,      // whether _f_ is given its value by a Set, and not by a Let
  context: Context,  // of that Set or Let in its step
  body: List<Statement> = [],
  alternative: List<Statement> = [],
}

type Context { wording: Text, may_be_skipped: Bool, may_repeat: Bool = false }

const contexts: List<Context> = [
  Context { wording: "$", may_be_skipped: false },
  Context { wording: "Wait and $", may_be_skipped: false },
  Context { wording: "If it's wanted, wait; otherwise, wait. $", may_be_skipped: false },
  Context { wording: "If it's wanted, $", may_be_skipped: true },
  Context { wording: "If it's wanted, wait; otherwise, $", may_be_skipped: true },
  Context { wording: "While it's wanted, wait, then $", may_be_skipped: true, may_repeat: true },
  Context { wording: "$ if it's wanted", may_be_skipped: true },
]

// The value of _f_ is the number of parameters that it has, or this.
const not_a_closure = 0

const simple_forms: List<Form> = [:call, :call, :call, :call, :call, :let_other, :set_part, :leave]
const block_forms: List<Form> = [:branch, :while_loop, :let_closure, :let_closure, :queue_closure]

type Writer { rng: random.Rng, lines: List<Text> = ["# @F(_f_)"] }

fn Writer.block(edit self, depth: Int) -> List<Statement> {
  var block = List<Statement>()
  for _ in 0..=@rng.below(if depth == 0 { 8 } else { 4 }) { block.push(@statement(depth)) }
  block
}

fn Writer.statement(edit self, depth: Int) -> Statement {
  is_block = depth < 3 and @rng.below(2) == 0
  forms = if is_block { block_forms } else { simple_forms }
  var statement = Statement {
    line: @lines.size + 1,
    form: forms[@rng.below(forms.size)],
    count: 1 + @rng.below(3),
    captures: @rng.below(4) > 0,
    is_set: @rng.below(2) == 0,
    context: contexts[if @rng.below(2) == 0 { 0 } else { @rng.below(contexts.size) }],
  }

  @lines.push("{" ".repeat(depth)}1. {statement.wording()}")
  if is_block { statement.body = @block(depth + 1) }
  if statement.form == :branch and @rng.below(2) == 0 {
    @lines.push("{" ".repeat(depth)}1. Else,")
    statement.alternative = @block(depth + 1)
  }

  statement
}

fn Statement.wording(self) -> Text {
  others = List.filled_by(@count - 1, at => ", _v{at}_").join("")
  opening = if @captures { "(_v_{others}) that captures _f_" } else { "(_f_{others})" }
  closure = "a closure with parameters {opening} and performs the following steps"
  verb = if @is_set { "Set _f_ to" } else { "Let _f_ be" }
  match @form {
    :call => "Log _f_({List.filled(@count, "0").join(", ")})."
    :let_other => @context.wording.replace("$", "{verb} a callback") + "."
    :set_part => "Set _f_.[[Name]] to 0, and set _f_'s length to 0."
    :leave => "Return."
    :branch => "If it's wanted, then"
    :while_loop => "While it's wanted,"
    :let_closure => @context.wording.replace("$", "{verb} {closure}") + ":"
    :queue_closure => "Queue {closure}:"
  }
}

// For the line of each wrong call, the values that it's wrong for.
type Run { wrong: Map<Int, Set<Int>> = Map() }

// This and the next return the values that _f_ can have afterward.
fn Run.block(edit self, block: [Statement], start: Int) -> Set<Int> {
  var values = Set.of([start])
  for statement in block {
    may_be_skipped =
      statement.form is :let_other | :let_closure and statement.context.may_be_skipped
    for value in replace(edit values, Set()) {
      values.add_all(@statement(statement, value))
      if may_be_skipped { _ = values.add(value) }
    }
  }

  values
}

fn Run.statement(edit self, statement: Statement, value: Int) -> Set<Int> {
  match statement.form {
    :call => {
      if value != not_a_closure and value != statement.count {
        _ = @wrong.get_or_insert(statement.line, Set()).add(value)
      }

      Set.of([value])
    }
    :let_other => Set.of([not_a_closure])
    :set_part => Set.of([value])
    :leave => Set()
    :branch => @block(statement.body, value).union(@block(statement.alternative, value))
    :while_loop => {
      var tried = Set<Int>(), pending: List<Int> = [value]
      while pending.pop() is some(next) {
        if tried.add(next) { pending += @block(statement.body, next).keys() }
      }

      tried
    }
    :let_closure | :queue_closure => {
      _ = @block(statement.body, if statement.captures { value } else { not_a_closure })

      // The second time around a one-line loop, a closure captures the one from the first.
      if statement.form == :let_closure and statement.context.may_repeat and statement.captures {
        _ = @block(statement.body, statement.count)
      }

      Set.of([if statement.form == :let_closure { statement.count } else { value }])
    }
  }
}

// Returns the number of wrong calls.
fn compare(seed: u64) -> Int {
  var writer = Writer { rng: random.new(seed) }, run = Run {}
  _ = run.block(writer.block(0), not_a_closure)

  sections = document.parse(writer.lines.join("\n"))
  var lines = List<Int>()
  for warning in checks.run(Links(sections)) {
    match warning.finding {
      :wrong_closure_call(_, arity, _) => {
        expect run.wrong.get(warning.line)?.has(arity.fewest) == true
        lines.push(warning.line)
      }
      :unreachable(_) => {}
      else => panic("unexpected warning: {warning.finding}")
    }
  }

  expect lines == run.wrong.keys().sorted()
  lines.size
}

test "a call is warned about exactly when some run gives it the wrong closure" {
  batch = each(0..20)
  expect List.filled_by(100, seed => compare(u64(batch * 100 + seed))).sum() >= 50
}

test "the same holds for other seeds" (seed: u64) { _ = compare(seed) }
