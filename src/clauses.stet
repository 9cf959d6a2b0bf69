// Turns an algorithm's steps into an outline of clauses, each of which does one thing. "If _x_ is
// 0, return 1" is two clauses, one nested in the other, just as if the Return were a substep.
import ./actions { Action }
import ./closures { Closure }
import ./conditions
import ./document { Step }
import ./for_each
import ./headers
import ./joints
import ./marks { Token, has_variable }
import ./nesting { Nesting }
import ./other_values
import ./paths { Variable }
import ./phrases { Phrase, any_holds }
import ./searches
import ./sentences
import ./terms { Term, holds, variables_in }

pub type Kind =
  | prose
  | action(Action)            // A Return's fallback is the deeper clauses that follow it.
  | found(names: List<Text>)  // begins a body, and defines the names that its condition sought
  | note                      // a step that's only a NOTE, and begins the path of an Else after it
  | first_value               // in a Return, the If that its fallback is the Else of
  // The other kinds have a body, which is the deeper clauses that follow.
  | branch                    // If
  | other_branch              // Else if
  | otherwise                 // Else
  | maybe                     // unfamiliar wording with substeps, which may or may not run
  | counted_loop              // For each, While or any other loop that may run no times
  | endless_loop              // Repeat, with no condition
  // The start of a closure's steps. It comes last in the step that makes the closure, and control
  // gets here only from the clause that does so.
  | closure(Closure)

pub data Clause {
  step: Size,
  depth: Size,
  kind: Kind,
  uses: List<Token> = [],  // the variables that have to be defined when it's reached
  closure: Size? = none,   // the step that makes the innermost closure that it's in
  makes_closure: Bool = false,
  names_closure: Bool = false,  // whether it's a Let with one name, and its value has the closure
}

// What a name stands for in a clause.
pub fn Clause.variable(self, name: Text) -> Variable { Variable { name, closure: @closure } }

pub spec fn Clause.defines(self, name: Text) -> Bool {
  match @kind {
    :action(:define(names)) | :found(names) => names.has(name)
    :closure(closure) => closure.parameters.has(name) or closure.captures.has(name)
    else => false
  }
}

pub fn Clause.defined_names(self) -> List<Text> {
  claim every name: Text { result.has(name) == @defines(name) }

  if @kind is :closure(closure) { @own_names() + closure.captures } else { @own_names() }
}

// The names that a clause gives a new value, which a capture doesn't.
pub fn Clause.own_names(self) -> [Text] {
  match @kind {
    :action(:define(names)) | :found(names) => names
    :closure(closure) => closure.parameters
    else => []
  }
}

// Whether one of a step's clauses uses or defines a variable.
pub spec fn accounts_for(clauses: [Clause], step: Int, name: Text) -> Bool {
  any clause in clauses {
    clause.step == step and (has_variable(clause.uses, name) or clause.defines(name))
  }
}

// Whether each of `count` steps has at least one clause, and they begin in the order of the steps.
pub spec fn begin_in_order(clauses: [Clause], count: Int) -> Bool {
  (every step in 0..count {
    any clause in clauses { clause.step == step }
  })
    and every at, clause in clauses {
      clause.step < count
        and (clause.step == 0 or any earlier in 0..at { clauses[earlier].step == clause.step - 1 })
    }
}

pub fn outline(steps: [Step]) -> List<Clause> {
  claim begin_in_order(result, steps.size)

  // No marked variable is lost, however the step is worded, unless "such that" brings it in.
  claim every index, step in steps {
    every name: Text {
      if has_variable(step.wording, name) and not searches.brings_in(step.wording, name) {
        accounts_for(result, index, name)
      }
    }
  }

  var clauses = List<Clause>(), parents = List<Parent>()
  begins_else = find_else_paths(steps)
  for index, step in steps {
    invariant begin_in_order(clauses, index) and have_begun(parents, index)
    invariant every done in 0..index {
      every name: Text {
        if has_variable(steps[done].wording, name)
            and not searches.brings_in(steps[done].wording, name) {
          accounts_for(clauses, done, name) or postpones(parents, done, name)
        }
      }
    }

    close_parents(edit parents, step.depth(), edit clauses)
    has_substeps = steps.get(index + 1) is some(next) and next.depth() > step.depth()
    parent: read Parent? = parents.last()
    is_followed_by_else = next_sibling(steps, index) is some(next) and begins_else[next]
    var reader = StepReader {
      step: index,
      nesting: Nesting(parent?.substep_depth else 0, is_followed_by_else),
      closure: parent?.closure,
    }

    var wording = searches.split(step.wording)
    closure = closures.extract(edit wording, step.wording)

    if begins_else[index] and sentences.is_note(step.wording) {
      reader.add(:note, step.wording.filter(token => token.kind == :variable))
    } else {
      reader.read_step(wording, has_substeps and closure is none)
    }

    if closure is some(made) { reader.begin_closure(made) }
    if has_substeps { parents.push(reader.open_for_substeps()) }
    clauses += reader.clauses
  }

  close_parents(edit parents, 0, edit clauses)
  clauses
}

// Says for each step whether it's an Else, or one of the NOTEs straight before an Else.
fn find_else_paths(steps: [Step]) -> List<Bool> {
  var found = List.filled(steps.size, false)
  for index, step in reverse steps {
    found[index] = if sentences.is_note(step.wording) {
      next_sibling(steps, index) == index + 1 and found[index + 1]
    } else {
      phrases.begins_with_else(step.wording)
    }
  }

  found
}

fn next_sibling(steps: [Step], index: Size) -> Size? {
  depth = steps[index].depth()
  offset = try steps[index + 1..].find_where(step => step.depth() <= depth)
  if steps[index + 1 + offset].depth() == depth { index + 1 + offset } else { none }
}

// A step whose substeps are being read. In "Let _x_ be the result of these steps:", the definition
// is `postponed` until after them.
type Parent { substep_depth: Size, closure: Size?, postponed: Clause? = none }

spec fn Parent.postpones(self, step: Int, name: Text) -> Bool {
  @postponed is some(clause) and clause.step == step and clause.defines(name)
}

spec fn postpones(parents: [Parent], step: Int, name: Text) -> Bool {
  any parent in parents { parent.postpones(step, name) }
}

spec fn have_begun(parents: [Parent], count: Int) -> Bool {
  every parent in parents {
    if parent.postponed is some(clause) { clause.step < count }
  }
}

fn close_parents(edit parents: List<Parent>, kept: Size, edit clauses: List<Clause>) {
  claim parents.size <= kept
  claim every count: Size {
    if begin_in_order(old clauses, count) and have_begun(old parents, count) {
      begin_in_order(clauses, count) and have_begun(parents, count)
    }
  }

  claim every step: Size, name: Text {
    if accounts_for(old clauses, step, name) or postpones(old parents, step, name) {
      accounts_for(clauses, step, name) or postpones(parents, step, name)
    }
  }

  while parents.size > kept and parents.pop() is some(parent) {
    if parent.postponed is some(clause) { clauses.push(clause) }
  }
}

type StepReader { step: Size, nesting: Nesting, closure: Size? = none, clauses: List<Clause> = [] }
  claim every clause in @clauses { clause.step == @step }

// Whether a variable is in one of the clauses so far, or in the terms that are still to be read.
spec fn StepReader.has(self, name: Text, unread: [Term]) -> Bool {
  accounts_for(@clauses, @step, name) or holds(unread, name)
}

// Whether reading some of `terms`, and leaving `unread`, lost none of the variables.
spec fn StepReader.has_kept(self, before: StepReader, terms: [Term], unread: [Term]) -> Bool {
  @step == before.step and every name: Text {
    if before.has(name, terms) { @has(name, unread) }
  }
}

fn StepReader.add(edit self, kind: Kind, take uses: List<Token>) {
  @clauses.push(Clause { step: @step, depth: @nesting.depth, kind, uses, closure: @closure })
}

fn StepReader.open(edit self, kind: Kind, take uses: List<Token>) {
  @add(kind, uses)
  if kind is :branch | :other_branch | :first_value {
    @nesting.enter_if()
  } else {
    @nesting.enter_body()
  }
}

// Whether the last clause leaves for somewhere else, so that nothing can follow it.
fn StepReader.has_left(self) -> Bool {
  last = @clauses.last() else return false
  last.depth == @nesting.depth and last.kind is :action(action) and action is not :define(_)
}

fn StepReader.has_returned(self) -> Bool {
  @has_left() and @clauses[@clauses.size - 1].kind is :action(:leave)
}

// Says for each phrase whether an Else, there or later in the step, needs an If from before it.
fn find_unmatched_elses(wording: [Phrase]) -> List<Bool> {
  var found = List.filled(wording.size, false), unmatched = 0, is_else_next = false
  for at, phrase in reverse wording {
    if unmatched > 0 {
      unmatched -= min(count_open_ifs(phrase, wording[at + 1], is_else_next), unmatched)
    }

    if phrase.is_alternative() { unmatched += 1 }
    is_else_next = phrase.is_alternative() or (is_else_next and phrases.is_all_prose(phrase.terms))
    found[at] = unmatched > 0
  }

  found
}

// How many Elses a phrase has Ifs for. `is_else_next` says that only prose stands before the first.
fn count_open_ifs(phrase: Phrase, next: Phrase, is_else_next: Bool) -> Size {
  if other_values.announces_fallback(phrase, next) { return 1 }
  if phrases.is_all_prose(phrase.terms) and not phrase.is_alternative() {
    // A condition in prose takes only the Else of its own sentence.
    has_own_else = next.is_alternative() and not next.begins_sentence()
    has_condition = conditions.has_open_condition(phrase.terms)
      or phrase.terms.any(term => term.asserts_condition)
    return if has_own_else and has_condition { 1 } else { 0 }
  }

  var alone = StepReader { step: 0, nesting: Nesting(0, false) }
  alone.read_phrase(phrase, false)
  if not is_else_next { alone.nesting.leave_last_condition() }
  alone.nesting.open_if_count()
}

fn StepReader.read_step(edit self, wording: [Phrase], has_substeps: Bool) {
  claim @step == old @step and not @clauses.is_empty()
  claim every name: Text {
    if any_holds(wording, name) { accounts_for(@clauses, @step, name) }
  }

  has_unmatched_else = find_unmatched_elses(wording)
  for at, phrase in wording {
    @nesting.advance_to(phrase, has_unmatched_else[at])
    if at > 0 and @is_fallback(wording[at - 1], phrase) { @begin_fallback() }
    @read_phrase(phrase, has_substeps and at == wording.size - 1)
  }

  if @clauses.is_empty() { @add(:prose, []) }
}

// An Otherwise after a Return is its fallback, unless it may be the Else of an open If.
fn StepReader.is_fallback(self, previous: Phrase, phrase: Phrase) -> Bool {
  phrase.is_alternative()
    and @has_returned()
    and (@nesting.open_if_count() == 0 or other_values.announces_fallback(previous, phrase))
}

// The Return gets a body with two paths, so the fallback can then be read as any Else is.
fn StepReader.begin_fallback(edit self) {
  @nesting.enter_body()
  @open(:first_value, [])
}

fn StepReader.read_phrase(edit self, phrase: Phrase, owns_substeps: Bool) {
  claim @has_kept(old self, phrase.terms, [])

  terms = phrase.terms[..]
  var rest = terms, first = @clauses.size
  if phrases.after_otherwise(terms) is some(body) {
    rest = @read_else(body)
    remark = terms[..terms.size - body.size]
    @clauses[@clauses.size - 1].uses += variables_in(remark)
  } else if @implies_else(terms) {
    rest = @read_implied_else(terms, phrase.begins_sentence())
  }

  @mark_closure_maker(terms[..terms.size - rest.size], first)
  while not rest.is_empty() {
    invariant @has_kept(old self, terms, rest)
    decreases rest.size

    first = @clauses.size
    unread = @read_clause(rest, owns_substeps)
    @mark_closure_maker(rest[..rest.size - unread.size], first)
    rest = unread
  }
}

// `terms` were just read as the clauses from `first` on. If there are none, they were a comment on
// the clause before.
fn StepReader.mark_closure_maker(edit self, terms: [Term], first: Size) {
  if not terms.any(term => term.makes_closure()) { return }
  @clauses[min(first, @clauses.size - 1)].makes_closure = true
  if actions.parse(terms) is some((:define([_]), _)) {
    // The Let may have a branch before it for its condition, and one after for what's joined on.
    offset = @clauses[first..].find_where(clause => clause.kind is :action(_))
      else panic("a Let has a clause")
    @clauses[first + offset].names_closure = true
  }
}

// It's nested in the step's last clause, so that it parts no If from its Else.
fn StepReader.begin_closure(edit self, take closure: Closure) {
  depth = @clauses[@clauses.size - 1].depth + 1
  @closure = @step
  @clauses.push(Clause { step: @step, depth, kind: :closure(closure), closure: @closure })
}

// In "If _x_, return 1; return 2", the second phrase can only mean "otherwise".
fn StepReader.implies_else(self, terms: [Term]) -> Bool {
  @has_left() and @nesting.is_in_if() and phrases.begins_stock_phrase(terms)
}

// This and the methods below return the terms that they didn't read.
fn StepReader.read_implied_else(edit self, terms: [Term], begins_sentence: Bool) -> [Term] {
  from terms
  claim @has_kept(old self, terms, result)

  @nesting.leave_if()

  // In "Else if _a_, return. If _b_, …", the second If has to end at its full stop, so it's nested
  // in an Else. As an Else if, it would run on.
  must_nest = begins_sentence and @nesting.is_in_final_else()
  if headers.begins_branch(terms) and not must_nest { return @read_header(:other_branch, terms) }
  @open(:otherwise, [])
  terms
}

// `terms` follow the word Else or Otherwise.
fn StepReader.read_else(edit self, terms: [Term]) -> [Term] {
  from terms
  claim @has_kept(old self, terms, result)

  if @clauses.is_empty() {
    @nesting.mark_else_step()
  } else if @nesting.open_if_count() > 0 {
    @nesting.leave_if()
  } else {
    // The condition was in prose, as in "Wait if _x_ is 0; otherwise, return."
    @open(:maybe, [])
    return terms
  }

  if headers.begins_branch(terms) { return @read_header(:other_branch, terms) }
  if not phrases.is_all_prose(terms) {
    @open(:otherwise, [])
    return terms
  }

  @open(:otherwise, variables_in(terms))
  terms[terms.size..]
}

fn StepReader.read_clause(edit self, terms: [Term], owns_substeps: Bool) -> [Term] {
  from terms
  claim result.is_empty() or result.size < terms.size
  claim @has_kept(old self, terms, result)

  if headers.begins_branch(terms) { return @read_header(:branch, terms) }
  if headers.begins_for_each(terms) { return @read_for_each(terms) }
  if headers.begins_loop(terms) {
    is_endless = owns_substeps and headers.is_endless(terms)
    return @read_header(if is_endless { :endless_loop } else { :counted_loop }, terms)
  }

  joined = joints.cut(terms)
  if actions.parse(terms) is some((action, operands)) {
    uses = variables_in(operands[..operands.size - joined.rest.size])
    if conditions.is_conditional(action, joined.own) {
      @open(:branch, uses)
      @add(:action(action), [])
      @nesting.mark_last_condition()
    } else {
      @add(:action(action), uses)
    }
  } else if @has_left() {
    // Prose after a Return comments on it, so its variables are checked there.
    @clauses[@clauses.size - 1].uses += variables_in(joined.own)
  } else {
    @add(:prose, variables_in(joined.own))
  }

  if not joined.rest.is_empty() { @nesting.leave_last_condition() }
  if joined.is_rest_conditional { @open(:branch, []) }
  joined.rest
}

fn StepReader.read_header(edit self, kind: Kind, terms: [Term]) -> [Term] {
  from terms
  claim result.is_empty() or result.size < terms.size
  claim @has_kept(old self, terms, result)

  (header, body) = headers.cut(terms)
  @open(kind, variables_in(header))
  if not terms[0].finds.is_empty() { @add(:found(terms[0].finds), []) }
  body
}

fn StepReader.read_for_each(edit self, terms: [Term]) -> [Term] {
  from terms
  claim result.is_empty() or result.size < terms.size
  claim @has_kept(old self, terms, result)

  (header, body) = headers.cut(terms)
  parts = for_each.parse(header)
  @open(:counted_loop, parts.outer_uses)
  @add(:action(:define(parts.names)), [])
  @add(:prose, parts.inner_uses)
  body
}

// Substeps are the body of the step's last clause, or go on with the body that it begins. If it has
// none, they may or may not run.
fn StepReader.open_for_substeps(edit self) -> Parent {
  claim @step == old @step and @clauses.size == old @clauses.size
  claim if result.postponed is some(clause) { clause.step == @step }
  claim every name: Text {
    if accounts_for(old @clauses, old @step, name) {
      accounts_for(@clauses, old @step, name) or result.postpones(old @step, name)
    }
  }

  edit last = @clauses[@clauses.size - 1]
  substep_depth = if last.kind is :found(_) { last.depth } else { last.depth + 1 }
  var postponed: Clause? = none
  if last.kind is :action(_) { postponed = Clause { ..last, uses: [] } }
  if last.kind is :prose | :action(_) { last.kind = :maybe }
  Parent { substep_depth, closure: @closure, postponed }
}
