// Finds the names that a For each defines, and the variables that its header uses.
import ./actions
import ./headers
import ./marks { Token, has_variable }
import ./terms { Term, begins, holds, names_in, variables_in }

// The header of "For each item _x_ of _list_ such that _x_ > 0". The list is worked out before the
// names are defined, and the rest afterward.
pub data ForEach { names: List<Text>, outer_uses: List<Token>, inner_uses: List<Token> }

pub fn parse(header: [Term]) -> ForEach {
  claim every name: Text {
    if holds(header, name) {
      result.names.has(name)
        or has_variable(result.outer_uses, name)
        or has_variable(result.inner_uses, name)
    }
  }

  keyword = find_keyword(header)
    else return ForEach { names: [], outer_uses: variables_in(header), inner_uses: [] }
  start = start_of_names(header[..keyword])
  rest = header[keyword..]
  end = rest.find_where(
    term => headers.can_end_header(term)
      or term.key is "such" | "where" | "whose" | "that" | "which"
  ) else rest.size

  ForEach {
    names: names_in(header[start..keyword]),
    outer_uses: variables_in(header[..start]) + variables_in(rest[..end]),
    inner_uses: variables_in(rest[end..]),
  }
}

// The word that follows a For each's names. The "in" of "For each attempt, store _x_ in _log_" is
// in the body, but a ", do" shows that the header of "For each own, open _x_ of _l_, do" goes on.
pub fn find_keyword(terms: [Term]) -> Size? {
  keyword = try terms.find_where(term => term.key is "of" | "in" | "from" | "between" | "such")
  is_in_header = not terms[..start_of_names(terms[..keyword])].any(headers.can_end_header)
    or any at in keyword..terms.size { begins(terms[at..], [",", "do"]) }
  if is_in_header { keyword } else { none }
}

// Where the list of names begins that `terms` end with.
fn start_of_names(terms: [Term]) -> Size {
  1 + (terms.find_last_where(term => not actions.is_in_name_list(term)) else 0)
}
