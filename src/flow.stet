// Works out where control can go from each clause of an algorithm.
import ./actions { Action }
import ./clauses { Clause, Kind }
import ./document { Place, Step }
import ./links { Links }
import ./marks { Token, has_variable }
import ./paths { Node, Variable }
import ./searches
import ./warnings { Finding, Warning }

// There's a node for each clause, at the same position, and one more for the algorithm's end.
pub data Flow {
  section: Size,
  clauses: List<Clause>,
  step_starts: List<Size>,  // each step's first clause
  nodes: List<Node> = [],
  warnings: List<Warning> = [],  // about clauses that make no sense where they stand
}

pub spec fn is_about_structure(finding: Finding) -> Bool {
  finding is :else_without_if | :outside_loop | :jump_without_label | :jump_to_other_algorithm
    | :jump_across_closure
}

// Whether a graph has every step and every marked variable, and defines just what its clauses do.
// This says nothing of where its edges lead.
pub spec fn Flow.is_graph_of(self, steps: [Step]) -> Bool {
  @step_starts.size == steps.size
    and (every step, start in @step_starts { is_first_clause(@clauses, step, start) })
    and (every index, step in steps {
      every name: Text {
        if has_variable(step.wording, name) and not searches.brings_in(step.wording, name) {
          clauses.accounts_for(@clauses, index, name)
        }
      }
    })
    and @nodes.size == @clauses.size + 1
    and every at, node in @nodes {
      every variable: Variable {
        node.defines.has(variable) == defines(@clauses, at, variable)
      }
    }
}

// A clause defines only variables of its own closure, or of the algorithm if it's in none.
spec fn defines(outline: [Clause], at: Int, variable: Variable) -> Bool {
  outline.get(at) is some(clause)
    and clause.closure == variable.closure
    and clause.defines(variable.name)
}

spec fn is_first_clause(outline: [Clause], step: Int, at: Int) -> Bool {
  0 <= at < outline.size
    and outline[at].step == step
    and every earlier in 0..at { outline[earlier].step < step }
}

pub fn build(links: Links, section: Size) -> Flow {
  claim result.section == section
  claim result.is_graph_of(links.sections[section].steps)
  claim every warning in result.warnings {
    warning.place.section == section and is_about_structure(warning.finding)
  }

  build_from(links, section, links.sections[section].steps)
}

// `steps` are the section's, though their Sets may be marked to be read as Lets.
pub fn build_from(links: Links, section: Size, steps: [Step]) -> Flow {
  claim result.section == section and result.is_graph_of(steps)
  claim every warning in result.warnings {
    warning.place.section == section and is_about_structure(warning.finding)
  }

  outline = clauses.outline(steps)
  var flow = Flow { section, clauses: outline, step_starts: first_clauses(outline) }
  for at, around in surroundings(outline) {
    invariant flow.nodes.size == at
    invariant every done, node in flow.nodes {
      every variable: Variable {
        node.defines.has(variable) == defines(outline, done, variable)
      }
    }

    var next = flow.successors(links, at, around)
    clause = outline[at]
    if clause.makes_closure { next.push(start_of_closure(outline, at)) }
    flow.nodes.push(Node {
      next,
      defines: clause.defined_names().map(name => clause.variable(name)),
    })
  }

  flow.nodes.push(Node {})
  flow
}

fn first_clauses(outline: [Clause]) -> List<Size> {
  claim every count: Size {
    if clauses.begin_in_order(outline, count) {
      result.size == count and every step, start in result { is_first_clause(outline, step, start) }
    }
  }

  var step_starts = List<Size>()
  for at, clause in outline {
    invariant every count: Size {
      if clauses.begin_in_order(outline, count) {
        step_starts.size <= count
          and (every earlier in 0..at { outline[earlier].step < step_starts.size })
          and every step, start in step_starts { is_first_clause(outline, step, start) }
      }
    }

    if clause.step == step_starts.size { step_starts.push(at) }
  }

  step_starts
}

pub fn start_of_closure(outline: [Clause], maker: Size) -> Size {
  offset = outline[maker..].find_where(clause => clause.kind is :closure(_))
    else panic("a closure starts in the step that makes it")
  maker + offset
}

fn Flow.successors(edit self, links: Links, at: Size, around: Surroundings) -> List<Size> {
  clause = @clauses[at]
  if clause.kind is :other_branch | :otherwise and not around.follows_branch {
    // It's checked as an If of its own.
    @warn(links, at, :else_without_if)
    return [around.body, around.skipped]
  }

  match clause.kind {
    :prose | :found(_) => [around.done]
    :note => [around.skipped]
    :first_value => [around.done, around.skipped]
    :action(action) => @action_successors(links, at, action, around)
    :branch | :other_branch | :maybe | :counted_loop => [around.body, around.skipped]
    :otherwise | :endless_loop | :closure(_) => [around.body]
  }
}

// A jump that leads nowhere is reported, and is then treated as prose.
fn Flow.action_successors(
  edit self,
  links: Links,
  at: Size,
  action: Action,
  around: Surroundings,
) -> List<Size> {
  target: Size? = match action {
    :define(_) => return [around.done]
    :leave => return [around.body]
    :jump(reference) => @jump_target(links, at, reference)
    :break_loop => around.innermost_loop?.exit
    :continue_loop => around.innermost_loop?.header
  }

  if target is none and action is :break_loop | :continue_loop { @warn(links, at, :outside_loop) }
  if around.is_returning { [] } else { [target else around.done] }
}

fn Flow.jump_target(edit self, links: Links, at: Size, reference: Token?) -> Size? {
  token = reference else {
    @warn(links, at, :jump_without_label)
    return none
  }

  // An unknown label is reported along with the other references.
  target = try links.referent(@section, token)
  if target.section != @section {
    @warn(links, at, :jump_to_other_algorithm)
    return none
  }

  start = @step_starts[target.step else panic("a reference names a step")]
  if @clauses[start].closure != @clauses[at].closure {
    @warn(links, at, :jump_across_closure)
    return none
  }

  start
}

fn Flow.warn(edit self, links: Links, at: Size, finding: Finding) {
  step = @clauses[at].step
  @warnings.push(Warning.at_step(links, @section, step, finding))
}

type Loop { header: Size, exit: Size }

// The nodes that a clause may pass control to.
type Surroundings {
  body: Size,             // on entering its body, even an empty one
  body_done: Size,        // at the end of its body
  skipped: Size,          // when its condition is false
  done: Size,             // when it has finished, which is past any Else that belongs to it
  innermost_loop: Loop?,  // This is the clause itself, if it's a loop.
  follows_branch: Bool,
  is_returning: Bool,  // whether it's a Return or in one's fallback, which no path leads out of
}

// A NOTE is linked between an If and its Else, like an Else if whose condition never holds.
fn is_alternative(kind: Kind) -> Bool { kind is :other_branch | :otherwise | :note }

fn takes_alternative(kind: Kind) -> Bool { kind is :branch | :other_branch | :note | :first_value }

fn surroundings(outline: [Clause]) -> List<Surroundings> {
  siblings = later_siblings(outline)
  var found = List<Surroundings>()
  var latest = List<Size>()  // The last clause so far at each depth.
  for at, clause in outline {
    follows_branch = latest.get(clause.depth) is some(before)
      and takes_alternative(outline[before].kind)
      and (outline[before].kind is not :note or found[before].follows_branch)
    latest.truncate(clause.depth)

    // A closure's steps end as an algorithm's do, and can't see a loop around them.
    parent = if clause.kind is :closure(_) {
      none
    } else {
      latest.last().map(index => found[index])
    }

    latest.push(at)

    done = siblings[at].past_alternatives else parent?.body_done else outline.size
    is_loop = clause.kind is :counted_loop | :endless_loop
    is_return = clause.kind is :action(:leave)
    body_done = if is_loop { at } else if is_return { outline.size } else { done }
    has_body = outline.get(at + 1) is some(next)
      and next.depth > clause.depth
      and next.kind is not :closure(_)
    found.push(Surroundings {
      body: if has_body { at + 1 } else { body_done },
      body_done,
      skipped: siblings[at].next else done,
      done,
      innermost_loop: if is_loop {
        Loop { header: at, exit: done }
      } else {
        parent?.innermost_loop
      },
      follows_branch,
      is_returning: is_return or parent?.is_returning == true,
    })
  }

  found
}

// The clauses after a given one, in the same body.
type LaterSiblings { next: Size? = none, past_alternatives: Size? = none }

fn later_siblings(outline: [Clause]) -> List<LaterSiblings> {
  var found = List.filled(outline.size, LaterSiblings {})
  var below = List<Size>()  // Later clauses that still lack an earlier sibling, deepest last.
  for at, clause in reverse outline {
    while below.last() is some(later) and outline[later].depth >= clause.depth {
      _ = below.pop()
      if outline[later].depth > clause.depth { continue }
      is_chained = takes_alternative(clause.kind) and is_alternative(outline[later].kind)
      past_alternatives: Size? = if is_chained { found[later].past_alternatives } else { later }
      found[at] = LaterSiblings { next: later, past_alternatives }
    }

    below.push(at)
  }

  found
}
