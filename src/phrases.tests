import ./helpers { keys }

fn phrases_of(wording: Str) -> List<Text> {
  split(marks.tokenize(wording, 1)).map(phrase => keys(phrase.terms))
}

expect phrases_of("A; b. C, otherwise d.") == ["a", "b", "c", "otherwise d"]
expect phrases_of("A (b; c. D), i.e. return _r_.Key") == ["a ( , i . e . return _r_ . key"]
expect phrases_of("A. NOTE: b. Return; c") == ["a", "note"]
expect phrases_of("A, Note: b; c") == ["a , note"] and phrases_of("A NOTE: b; c") == ["a note"]
expect phrases_of("A note: b; c") == ["a note : b", "c"]
expect phrases_of(";. ;") == []
