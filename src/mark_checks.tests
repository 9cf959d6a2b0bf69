import ./helpers { warnings_about, warnings_of }

test "references, labels and names are checked wherever they stand" {
  source = """
    # Changes to step [#a]
    ## @F()
    Steps [#a] and [@G#a].
    1. \{#a} Wait.
    1. \{#a} Wait for _x,
       as in step [#b].
    ## @G()
    1. Do as in step [#a].
    ## @F()
    """
  expect warnings_of(source) == [
    "1: no step has the label in [#a]",
    "3: F: no step has the label in [@G#a]",
    "5: F, step 2: the mark that begins with _x isn't closed properly",
    "5: F, step 2: step 1 already has the label a",
    "6: F, step 2: no step has the label in [#b]",
    "8: G, step 1: no step has the label in [#a]",
    "9: F: this operation is already declared on line 2",
  ]
}

test "a label or a reference to another algorithm is reported if it isn't closed" {
  expect warnings_about("1. \{#a Return.\n1. See step [@F#a for more.") == [
    "1: the mark that begins with \{# isn't closed properly",
    "2: the mark that begins with [@F# isn't closed properly",
  ]
}
