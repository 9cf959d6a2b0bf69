// Compares the checker with a model on random algorithms that keep defining and calling _f_. The
// model never sees their text. It runs them every way that they can go, with the value of _f_.
import random
import ./checks
import ./document
import ./links { Links }

type Form = call | let_other | leave | branch | while_loop | let_closure | queue_closure

type Statement {
  line: Int,
  form: Form,
  count: Int,      // of a call's arguments or a closure's parameters
  captures: Bool,  // Otherwise a closure has _f_ as a parameter.
  body: List<Statement> = [],
  alternative: List<Statement> = [],
}

// The value of _f_ is the number of parameters that it has, or this.
const not_a_closure = 0

const simple_forms: List<Form> = [:call, :call, :call, :call, :call, :let_other, :leave]
const block_forms: List<Form> = [:branch, :while_loop, :let_closure, :let_closure, :queue_closure]

type Writer { rng: random.Rng, lines: List<Text> = ["# @F(_f_)"] }

fn Writer.block(edit self, depth: Int) -> List<Statement> {
  var block = List<Statement>()
  for _ in 0..=@rng.below(if depth == 0 { 8 } else { 4 }) { block.push(@statement(depth)) }
  block
}

fn Writer.statement(edit self, depth: Int) -> Statement {
  is_block = depth < 3 and @rng.below(2) == 0
  forms = if is_block { block_forms } else { simple_forms }
  var statement = Statement {
    line: @lines.size + 1,
    form: forms[@rng.below(forms.size)],
    count: 1 + @rng.below(3),
    captures: @rng.below(4) > 0,
  }

  @lines.push("{" ".repeat(depth)}1. {statement.wording()}")
  if is_block { statement.body = @block(depth + 1) }
  if statement.form == :branch and @rng.below(2) == 0 {
    @lines.push("{" ".repeat(depth)}1. Else,")
    statement.alternative = @block(depth + 1)
  }

  statement
}

fn Statement.wording(self) -> Text {
  others = List.filled_by(@count - 1, at => ", _v{at}_").join("")
  opening = if @captures { "(_v_{others}) that captures _f_" } else { "(_f_{others})" }
  closure = "a closure with parameters {opening} and performs the following steps:"
  match @form {
    :call => "Log _f_({List.filled(@count, "0").join(", ")})."
    :let_other => "Let _f_ be a callback."
    :leave => "Return."
    :branch => "If it's wanted, then"
    :while_loop => "While it's wanted,"
    :let_closure => "Let _f_ be {closure}"
    :queue_closure => "Queue {closure}"
  }
}

// For the line of each wrong call, the values that it's wrong for.
type Run { wrong: Map<Int, Set<Int>> = Map() }

// This and the next return the values that _f_ can have afterward.
fn Run.block(edit self, block: [Statement], start: Int) -> Set<Int> {
  var values = Set.of([start])
  for statement in block {
    for value in replace(edit values, Set()) { values.add_all(@statement(statement, value)) }
  }

  values
}

fn Run.statement(edit self, statement: Statement, value: Int) -> Set<Int> {
  match statement.form {
    :call => {
      if value != not_a_closure and value != statement.count {
        _ = @wrong.get_or_insert(statement.line, Set()).add(value)
      }

      Set.of([value])
    }
    :let_other => Set.of([not_a_closure])
    :leave => Set()
    :branch => @block(statement.body, value).union(@block(statement.alternative, value))
    :while_loop => {
      var tried = Set<Int>(), pending: List<Int> = [value]
      while pending.pop() is some(next) {
        if tried.add(next) { pending += @block(statement.body, next).keys() }
      }

      tried
    }
    :let_closure | :queue_closure => {
      _ = @block(statement.body, if statement.captures { value } else { not_a_closure })
      Set.of([if statement.form == :let_closure { statement.count } else { value }])
    }
  }
}

// Returns the number of wrong calls.
fn compare(seed: u64) -> Int {
  var writer = Writer { rng: random.new(seed) }, run = Run {}
  _ = run.block(writer.block(0), not_a_closure)

  sections = document.parse(writer.lines.join("\n"))
  var lines = List<Int>()
  for warning in checks.run(Links(sections)) {
    match warning.finding {
      :wrong_closure_call(_, arity, _) => {
        expect run.wrong.get(warning.line)?.has(arity.fewest) == true
        lines.push(warning.line)
      }
      :unreachable(_) => {}
      else => panic("unexpected warning: {warning.finding}")
    }
  }

  expect lines == run.wrong.keys().sorted()
  lines.size
}

test "a call is warned about exactly when some run gives it the wrong closure" {
  batch = each(0..20)
  expect List.filled_by(100, seed => compare(u64(batch * 100 + seed))).sum() >= 50
}

test "the same holds for other seeds" (seed: u64) { _ = compare(seed) }
