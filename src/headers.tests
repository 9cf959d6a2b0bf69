import ./helpers { keys, terms_of }

fn body_of(wording: Str) -> Text { keys(cut(terms_of(wording)).1) }

expect body_of("If _a_, _b_, or _c_ is 0, return 1.") == "return 1"
expect body_of("If _a_, set _b_ to 1, and then break.") == "break"
expect body_of("If _c_ is one of break, continue, return, or throw, then") == ""
expect body_of("If @F(_a_, return 1) is \"x, return 1\", then") == ""
expect body_of("Repeat, while _a_, let _b_ be 1.") == "let _b_ be 1"

expect is_endless(terms_of("Repeat,")) and is_endless(terms_of("Repeat forever:"))
expect not is_endless(terms_of("Repeat, until _x_,")) and not is_endless(terms_of("Repeat 3 times"))
