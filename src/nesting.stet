// Keeps track of the branches and loops that are open while a step is read, and decides where each
// one ends. That's with its sentence, unless an Else or a list of bullets shows that it runs on.
import ./phrases { Phrase }

pub type Nesting {
  pub readonly depth: Size,  // where the next clause goes
  step_depth: Size,
  is_followed_by_else: Bool,           // whether the next step at that depth is an Else
  begins_with_else: Bool = false,      // whether this step is one
  open_ifs: List<Size> = [],           // the depths of the Ifs that an Else could belong to
  is_in_last_condition: Bool = false,  // whether the innermost of those was written last
  list_depth: Size? = none,            // where the items go, once a list of bullets has begun
}

pub fn Nesting.new(depth: Size, is_followed_by_else: Bool) -> Nesting {
  Nesting { depth, step_depth: depth, is_followed_by_else }
}

pub fn Nesting.open_if_count(self) -> Size { @open_ifs.size }

// Whether the next clause goes straight in the body of an If.
pub fn Nesting.is_in_if(self) -> Bool { @open_ifs.last() == @depth - 1 }

// Whether the step is an Else or an Else if that no other follows.
pub fn Nesting.is_in_final_else(self) -> Bool { @begins_with_else and not @is_followed_by_else }

pub fn Nesting.enter_body(edit self) { @depth += 1 }

pub fn Nesting.enter_if(edit self) {
  @open_ifs.push(@depth)
  @enter_body()
}

pub fn Nesting.mark_else_step(edit self) { @begins_with_else = true }

// The If that was just entered is a condition that comes last.
pub fn Nesting.mark_last_condition(edit self) { @is_in_last_condition = true }

// Goes back out to where the innermost If stands, which is where its Else goes.
pub fn Nesting.leave_if(edit self) {
  @depth = @open_ifs.pop() else panic("an If is open")
  @is_in_last_condition = false
}

// A condition that comes last governs one action, so whatever comes next is outside it.
pub fn Nesting.leave_last_condition(edit self) {
  if @is_in_last_condition { @leave_if() }
}

// Leaves whatever ends before a phrase. `has_unmatched_else` says that an Else, there or later in
// the step, needs an If from before it.
pub fn Nesting.advance_to(edit self, phrase: Phrase, has_unmatched_else: Bool) {
  if not @keeps_last_condition(phrase, has_unmatched_else) { @leave_last_condition() }
  if phrase.begins_sentence() {
    @end_sentence(phrase.start == :list_item, has_unmatched_else)
  }
}

// Only prose can stand between a condition that comes last and its own Else.
fn Nesting.keeps_last_condition(self, phrase: Phrase, has_unmatched_else: Bool) -> Bool {
  awaits_else = has_unmatched_else or (@is_followed_by_else and @depth == @step_depth + 1)
  awaits_else and (phrase.is_alternative() or phrases.is_all_prose(phrase.terms))
}

// Goes back out to the deepest body that runs on.
fn Nesting.end_sentence(edit self, is_item_next: Bool, has_unmatched_else: Bool) {
  // An item stays in whatever led to its list, unless an Else has left that since.
  @list_depth = if is_item_next { min(@list_depth else @depth, @depth) } else { none }

  var kept = @step_depth + Int(@outermost_runs_on())
  if @list_depth is some(depth) { kept = max(kept, depth) }
  if has_unmatched_else and @open_ifs.last() is some(owner) { kept = max(kept, owner + 1) }
  @depth = kept
  @open_ifs.truncate(@open_ifs.partition_point(depth => depth < kept))
}

// An Else that begins the step runs on to its end, and so does an If whose Else is the next step.
fn Nesting.outermost_runs_on(self) -> Bool {
  @begins_with_else or (@is_followed_by_else and @open_ifs.first() == @step_depth)
}
