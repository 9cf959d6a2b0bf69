// Has "Set _f_ to" read as "Let _f_ be", which is what it means when calls are counted. For every
// other check it's prose.
import ./document { Step }
import ./marks { Token }

// Returns a copy of the steps in which each Set of a name that's called is read as a Let, or none
// if there's no such Set.
pub fn as_lets(steps: [Step]) -> List<Step>? {
  called = called_names(steps)
  var marked = copy steps, has_changed = false
  for index, step in steps {
    for at in 0..step.wording.size {
      to = find_to(step.wording, at) else continue
      if not step.wording[at..to].any(token => called.has(token.text)) { continue }
      marked[index].wording[at].read_as = :let
      marked[index].wording[to].read_as = :be
      has_changed = true
    }
  }

  if has_changed { marked } else { none }
}

fn called_names(steps: [Step]) -> Set<Text> {
  var names = Set<Text>()
  for step in steps {
    for at, token in step.wording {
      if token.kind == :variable and step.wording.get(at + 1)?.text == "(" {
        _ = names.add(token.text)
      }
    }
  }

  names
}

// If "Set _f_ to" or "Set _f_ and _g_ to" begins at `at`, returns the position of its "to".
fn find_to(wording: [Token], at: Size) -> Size? {
  if not wording[at].is_word("set") { return none }
  size = try wording[at + 1..].find_where(token => not is_in_plain_list(token))
  if wording[at + 1 + size].is_word("to") { at + 1 + size } else { none }
}

// This is stricter than a Let's list of names, which may have (_a_, _b_) or "_k_ → _v_". A Set can
// change just a part of a value, as "Set _f_(_k_) to" does, and then _f_ is still the same closure.
fn is_in_plain_list(token: Token) -> Bool {
  token.kind is :variable | :space or token.is_symbol(",") or token.is_word("and")
}
