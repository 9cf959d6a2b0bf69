// Rewords "Set _f_ to" as "Let _f_ be", which is how it's read when calls are counted. For every
// other check it's prose.
import ./document { Step }
import ./marks { Token }

// Rewords the Sets of the names that are called, or returns none if there are none. Each token
// keeps its position.
pub fn as_lets(steps: [Step]) -> List<Step>? {
  called = called_names(steps)
  var reworded = copy steps, has_changed = false
  for index, step in steps {
    for at in 0..step.wording.size {
      to = find_to(step.wording, at) else continue
      if not step.wording[at..to].any(token => called.has(token.text)) { continue }
      reworded[index].wording[at].text = "let"
      reworded[index].wording[to].text = "be"
      has_changed = true
    }
  }

  if has_changed { reworded } else { none }
}

fn called_names(steps: [Step]) -> Set<Text> {
  var names = Set<Text>()
  for step in steps {
    for at, token in step.wording {
      if token.kind == :variable and step.wording.get(at + 1)?.text == "(" {
        _ = names.add(token.text)
      }
    }
  }

  names
}

// If "Set _f_ to" or "Set _f_ and _g_ to" begins at `at`, returns the position of its "to".
fn find_to(wording: [Token], at: Size) -> Size? {
  if not wording[at].is_word("set") { return none }
  size = try wording[at + 1..].find_where(token => not is_in_name_list(token))
  if wording[at + 1 + size].is_word("to") { at + 1 + size } else { none }
}

fn is_in_name_list(token: Token) -> Bool {
  token.kind is :variable | :space or token.is_symbol(",") or token.is_word("and")
}
