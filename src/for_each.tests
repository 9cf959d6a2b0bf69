import ./helpers { terms_of }

// Writes a header as its outer uses, its names and its inner uses.
fn loop_of(wording: Str) -> Text {
  parts = parse(terms_of(wording))
  outer = parts.outer_uses.map(token => token.text).join(" ")
  inner = parts.inner_uses.map(token => token.text).join(" ")
  "{outer} | {parts.names.join(" ")} | {inner}".trim()
}

expect loop_of("For each element _x_ of @F(_list_), do") == "_list_ | _x_ |"
expect loop_of("For each _k_ → _v_ in _map_ whose _v_ is 0") == "_map_ | _k_ _v_ | _v_"
expect loop_of("For each integer _i_ such that _i_ < _n_") == "| _i_ | _i_ _n_"
expect loop_of("For each element of _list_") == "_list_ |  |"
expect loop_of("For each line after _start_") == "_start_ |  |"
expect loop_of("For each item (see _kind_) of _list_") == "_kind_ _list_ |  |"
