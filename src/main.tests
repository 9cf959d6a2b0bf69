// These tests run the real main on a simulated machine.
import server/scenarios { CommandResult, run_command, start_command, write_file }

const proposal = """
  # Clamping

  Keeps a number
  in range.

  ## @Clamp(_x_, _low_)
  1. If _x_ < _low_, then
    1. Frobnicate _x_  *gently*,
      as `_y_` does.
    1. Return _low_.
  1. Return _x_.
  ```
  1. An example
  ```
  """

const printed = """
  # Clamping

  Keeps a number
  in range.

  ## §1 Clamp(_x_, _low_)

  1. If _x_ < _low_, then
     a. Frobnicate _x_  *gently*,
        as `_y_` does.
     b. Return _low_.
  2. Return _x_.

  ```
  1. An example
  ```

  """

fn with_tool(scene: fn()) {
  scenarios.run(main, autostart: false, files: [("in", proposal)], scene)
}

fn refused(message: Str) -> CommandResult {
  CommandResult { exit_code: 2, stderr: "steps: {message}\n" }
}

// Expects `--check` to give just these warnings, each with its line.
fn expect_warnings(source: Str, expected: [Text]) {
  stderr = expected.map(warning => "<stdin>:{warning}\n").join("")
  with_tool(() => {
    expect run_command("--check", input: "{source}\n")
      == CommandResult { exit_code: if expected.is_empty() { 0 } else { 1 }, stderr }
  })
}

// Expects a document to be printed in this way, with no warnings.
fn expect_printed(input: Str, stdout: Str) {
  with_tool(() => {
    expect run_command("", input: input) == CommandResult { stdout }
  })
}

const may_be_undefined = "isn't defined on every path that leads here"
const looks_like_step = "this line looks like a step, but is read as wording"

const performs = "and performs the following steps when called"

fn closure(parameters: Str, captures: Str) -> Text {
  "a new Abstract Closure with {parameters} that captures {captures} {performs}"
}

// A step that makes a closure, with one substep that returns `value`.
fn let_closure(name: Str, parameters: Str, captures: Str, value: Str) -> Text {
  "1. Let {name} be {closure(parameters, captures)}:\n   1. Return {value}.\n"
}

const let_sum = let_closure("_f_", "parameters (_v_, _w_)", "nothing", "_v_ + _w_")

// Input, options and exit codes.

test "a proposal is printed from a file or from standard input" with scenarios {
  with_tool(() => {
    expect run_command("in") == CommandResult { stdout: printed }
    expect run_command("", input: proposal) == CommandResult { stdout: printed }
    expect run_command("-", input: proposal) == CommandResult { stdout: printed }
    expect run_command("", input: "") == CommandResult {}
    expect run_command("--help").stdout.contains("usage")
  })
}

test "a proposal with warnings is still printed, and exits with 1" with scenarios {
  with_tool(() => {
    write_file("broken", "# @F()\n1. See step [#gone].")
    expect run_command("broken") == CommandResult {
      exit_code: 1,
      stdout: "# §1 F()\n\n1. See step [#gone].\n",
      stderr: "broken:2: F, step 1: no step has the label in [#gone]\n",
    }
  })
}

test "every kind of fault is printed, in the order of the lines" with scenarios {
  input = """
    # @F(_p_)
    1. If _p_, let _x_ be 1.
    1. Go home with _x_.
    1. Return @F().
    1. Log _y_.
    """
  expect_warnings(input, [
    "3: F, step 2: _x_ {may_be_undefined}",
    "4: F, step 3: F takes 1 argument, but is given 0",
    "5: F, step 4: this step can never be reached",
    "5: F, step 4: _y_ is never defined",
  ])
}

test "--html prints a page and --check prints nothing, with the same warnings" with scenarios {
  input = "# @F()\n1. Return _x_."
  stderr = "<stdin>:2: F, step 1: _x_ is never defined\n"
  with_tool(() => {
    expect run_command("--check in") == CommandResult {}
    expect run_command("--check", input: input) == CommandResult { exit_code: 1, stderr }
    page = run_command("--html", input: input)
    expect page.exit_code == 1 and page.stderr == stderr
    expect page.stdout.starts_with("<!doctype html>") and page.stdout.contains("<var>x</var>")
    expect run_command("--html --check in").exit_code == 2
  })
}

const example: [u8] = embed "../examples/find.md"

test "the example has no warnings, and its references are filled in" with scenarios {
  with_tool(() => {
    write_file("find.md", example)
    outcome = run_command("find.md")
    expect outcome.exit_code == 0 and outcome.stderr == ""
    expect outcome.stdout.contains("decided in step 6.b.")
    expect outcome.stdout.contains("\n8. Go to step 4.\n")
    expect run_command("--html find.md").stdout.contains("<a href=\"#algorithm-1-step-4\">4</a>")
  })
}

test "input that can't be read prints nothing, and exits with 2" with scenarios {
  with_tool(() => {
    write_file("binary", [u8(0xff)])
    expect run_command("binary") == refused("binary: the text isn't UTF-8")
    expect run_command("x") == refused("\"x\": no such file or folder")
    expect run_command("", input: "# @F()\n  1. A\n1. B")
      == refused("<stdin>:3: this step doesn't line up with any step above it")
    expect run_command("", input: "# @F(_a_)\n1. Log _a_.\n```\n1. Return.\n")
      == refused("<stdin>:3: this ``` block is never closed")
  })
}

test "a reader that goes away ends the tool with 141" with scenarios {
  with_tool(() => {
    process = start_command("in")
    process.close_output()
    expect process.wait_for_exit(1m) == 141
  })
}

// Numbers, references and links.

test "a reference follows its step when others are added above it" with scenarios {
  (added, number) = each(("", "1.a"), ("1. New.\n", "2.a"), ("1. New.\n1. New.\n", "3.a"))
  input = """
    See step [@F#here].
    # @F()
    {added}1. Skip step [#here].
       1. \{#here} Wait.
    # @G()
    1. \{#here} Steps [#here] and [@F#here] differ.
    """
  with_tool(() => {
    outcome = run_command("", input: input)
    expect outcome.exit_code == 0 and outcome.stderr == ""
    expect outcome.stdout.starts_with("See step {number}.\n")
    expect outcome.stdout.contains(". Skip step {number}.\n   a. Wait.\n")
    expect outcome.stdout.ends_with("1. Steps 1 and {number} differ.\n")
  })
}

test "each algorithm lists what it uses, and what uses it" with scenarios {
  input = "# @F()\n1. Do @G() and @G().\n1. Do @F() or @G().\n# Others\n## @G()"
  stdout = """
    # §1 F()

    1. Do G() and G().
    2. Do F() or G().

    Uses: §2 G, §1 F
    Used by: §1 F step 2

    # Others

    ## §2 G()

    Used by: §1 F step 1, §1 F step 2

    """
  expect_printed(input, stdout)
}

test "steps are numbered four deep, and linked across algorithms" with scenarios {
  input = """
    See step [@G#deep].

    # @F(_a_)
    7. Log @G(_a_).
    7. Return @G(1), as in step [@G#deep].

    # @G(_b_ [, _c_])
    1. While _b_ is open,
       1. If _c_ is 0, then
          1. Wait.
          1. If _b_ is 1, then
             1. \{#deep} Return @F(_c_).

    """
  stdout = """
    See step 1.a.ii.1.

    # §1 F(_a_)

    1. Log G(_a_).
    2. Return G(1), as in step 1.a.ii.1.

    Uses: §2 G
    Used by: §2 G step 1.a.ii.1

    # §2 G(_b_ [, _c_])

    1. While _b_ is open,
       a. If _c_ is 0, then
          i. Wait.
          ii. If _b_ is 1, then
             1. Return F(_c_).

    Uses: §1 F
    Used by: §1 F step 1, §1 F step 2

    """
  with_tool(() => {
    write_file("docs/p.md", input)
    expect run_command("docs/p.md") == CommandResult { stdout }
  })
}

test "names, labels, jumps and calls that lead nowhere are warned about" with scenarios {
  input = """
    # @F(_a_)
    1. \{#one} Log @H(_a_).
    1. \{#one} Go to step 1.
    1. Go to step [@G#two].
    1. See step [#three].
    # @G()
    1. \{#two} Return @F(1.
    # @G()
    """
  expect_warnings(input, [
    "2: F, step 1: no heading declares the operation H",
    "3: F, step 2: step 1 already has the label one",
    "3: F, step 2: a jump has to name its step by a label, as in [#name]",
    "4: F, step 3: a jump can't lead into another algorithm",
    "5: F, step 4: no step has the label in [#three]",
    "7: G, step 1: the call of F has no closing parenthesis",
    "8: G: this operation is already declared on line 6",
  ])
}

// Lines that look like steps.

test "a wrapped line that begins with a number is kept, and warned about" with scenarios {
  input = "# @A(_a_)\n1. Let _x_ be\n   0. Then log it.\n1. Return _x_.\n"
  with_tool(() => {
    expect run_command("", input: input) == CommandResult {
      exit_code: 1,
      stdout: "# §1 A(_a_)\n\n1. Let _x_ be\n   0. Then log it.\n2. Return _x_.\n",
      stderr: "<stdin>:3: A, step 1: {looks_like_step}\n",
    }
  })
}

test "a lone number, a real substep and a wrapped call aren't warned about" with scenarios {
  input = """
    # @A(_a_)
    1. Let _x_ be
       0.
    1. If _a_ is 0, then
       b. Log _a_.
    1. While _a_ is open
       1. Log _a_.
    1. Repeat,
       3. Return max(_x_,
          0) + 1.
    """
  stdout = """
    # §1 A(_a_)

    1. Let _x_ be
       0.
    2. If _a_ is 0, then
       a. Log _a_.
    3. While _a_ is open
       a. Log _a_.
    4. Repeat,
       a. Return max(_x_,
          0) + 1.

    """
  expect_printed(input, stdout)
}

test "steps that are numbered another way are printed as typed, and warned about" with scenarios {
  input = "# @A(_a_)\n1. If _a_ is 0, then\n   A. Let _x_ be 1.\n1. Return _x_."
  expect_warnings(input, ["3: A, step 1: {looks_like_step}"])
  with_tool(() => {
    expect run_command("", input: "# @A(_a_)\n1) Return 1.\n2) Return _a_.\n") == CommandResult {
      exit_code: 1,
      stdout: "# §1 A(_a_)\n\n1) Return 1.\n2) Return _a_.\n",
      stderr: "<stdin>:2: A: {looks_like_step}\n<stdin>:3: A: {looks_like_step}\n",
    }
  })
}

// Branches, loops and jumps.

test "\"For every\", \"Repeat forever\" and \"the step labeled\" are stock wordings"
    with scenarios {
  input = """
    # @F(_a_)
    1. For every _k_ → _v_ in _a_, log _k_ and _v_.
    1. Repeat forever:
       1. Let (_p_, _q_) be _a_.
       1. Break out of the loop if _p_ is 0.
    1. If _q_ is 0, jump to the step labeled [#end].
    1. Let _x_ be _p_.
    1. \{#end} Return _x_.
    """
  expect_warnings(input, ["8: F, step 5: _x_ {may_be_undefined}"])
}

test "an inner branch or loop ends at its full stop, though an outer one runs on" with scenarios {
  input = """
    # @F(_a_, _b_)
    1. If _a_ is 0, log it. If _b_ is 0, let _x_ be 1. Log _x_.
    1. Otherwise, log _a_. If _b_ is 0, let _y_ be 1. Log _y_.
    1. If _a_ is a list, let _n_ be 0. For each _e_ of _a_, add _e_ to _n_. Let _z_ be _n_.
    1. Else, let _z_ be 0.
    1. Log _z_.
    1. Return _n_.
    """
  expect_warnings(input, [
    "2: F, step 1: _x_ {may_be_undefined}",
    "3: F, step 2: _y_ {may_be_undefined}",
    "7: F, step 6: _n_ {may_be_undefined}",
  ])
}

test "an If counts after a word, a remark, a quote or a bullet, and in bold" with scenarios {
  input = """
    # @F(_a_, _b_)
    1. But if _a_ is 0, then let _p_ be 1.
    1. (Legacy) If _a_ is 0, let _q_ be 1.
    1. **If** _a_ is 0, then let _r_ be 1.
    1. Log "done." If _a_ is 0, then let _s_ be 1.
    1. Do these:
       - If _a_ is 0, then let _t_ be 1.
    1. Only if _b_ is 0, then return.
    1. Log _p_.
    1. Log _q_.
    1. Log _r_.
    1. Log _s_.
    1. Log _t_.
    """
  expect_warnings(input, [
    "9: F, step 7: _p_ {may_be_undefined}",
    "10: F, step 8: _q_ {may_be_undefined}",
    "11: F, step 9: _r_ {may_be_undefined}",
    "12: F, step 10: _s_ {may_be_undefined}",
    "13: F, step 11: _t_ {may_be_undefined}",
  ])
}

test "a Break, a Continue or a Return counts with a comma before its condition" with scenarios {
  input = """
    # @F(_a_, _b_)
    1. Repeat,
       1. Break, if _a_ is 0.
       1. Let _x_ be 1.
       1. If _b_ is 0, break.
    1. Log _x_.
    1. Return, if _a_ is 1.
    1. Otherwise, log _a_.
    1. Continue, unless _a_ is 2.
    """
  expect_warnings(input, [
    "6: F, step 2: _x_ {may_be_undefined}",
    "9: F, step 5: this Break or Continue isn't in a loop",
  ])
}

test "reworded Ifs, Breaks and Lets are printed as they were typed" with scenarios {
  stdout = """
    # §1 F(_a_, _b_)

    1. (Legacy) If _a_ is 0, let _x_ be 1.
    2. Else, let _x_ be 2.
    3. Only if _b_ is 0, then return.
    4. Repeat,
       a. Break, if _a_ is 1.
    5. Let _y_ be *true* if _x_ is 1; *false* otherwise.
    6. Return _y_.

    """
  expect_printed(stdout.replace("§1 ", "@"), stdout)
}

test "a stock phrase after an If's Return and a semicolon is its Else" with scenarios {
  input = """
    # @F(_a_, _b_)
    1. If _a_ is 0, return 1; let _x_ be 2.
    1. Log _x_.
    1. If _b_ is 0, return 1; return 2.
    1. Log _a_.
    """
  expect_warnings(input, ["5: F, step 4: this step can never be reached"])
}

test "a NOTE may stand between an If and its Else" with scenarios {
  input = """
    # @F(_a_)
    1. If _a_ is 0, let _x_ be 1.
    1. NOTE: That is rare.
    1. Else, let _x_ be 2.
    1. Return _x_.
    """
  expect_warnings(input, [])
}

test "only a Break leaves \"Repeat the following steps:\"" with scenarios {
  input = """
    # @F(_a_)
    1. Repeat the following steps:
       1. Let _n_ be _a_.
       1. If _n_ > 0, break.
    1. Return _n_.
    """
  expect_warnings(input, [])
}

test "\"Throw away\" doesn't end the algorithm" with scenarios {
  expect_warnings("# @F(_a_, _b_)\n1. Throw away _b_.\n1. Return _a_.", [])
}

// Lets and Returns.

test "steps that choose a value or join two actions are printed as written" with scenarios {
  steps = [
    "Let _x_ be *true* if _a_ is 0; otherwise *false*.",
    "Let _y_ be 1 if _x_ is *true*, else 2, and return _x_ + _y_.",
  ]
  expect_printed(
    "# @A(_a_)\n1. {steps[0]}\n1. {steps[1]}\n",
    "# §1 A(_a_)\n\n1. {steps[0]}\n2. {steps[1]}\n",
  )
}

test "a last \"otherwise\" counts after a semicolon, and before a remark" with scenarios {
  input = """
    # @F(_a_, _b_)
    1. If _b_ is 0, let _w_ be 1.
    1. Log _w_.
    1. Let _x_ be 1 if _a_ is 0; 2 otherwise.
    1. Let _y_ be 1 if _a_ is 0, and 2 otherwise (see below).
    1. Throw an error if _b_ is 1; do nothing otherwise.
    1. Return _x_ if _b_ is 0; _y_ otherwise.
    1. Log _a_.
    """
  expect_warnings(input, [
    "3: F, step 2: _w_ {may_be_undefined}",
    "8: F, step 7: this step can never be reached",
  ])
}

test "a Return's other value is checked, and the step always returns" with scenarios {
  input = """
    # @F(_a_, _b_)
    1. If _b_ is 0, let _x_ be 1.
    1. If _a_ is a list, then
       1. Return the first element of _a_, if any; otherwise _x_.
    1. Return 1 when _a_ is 0; otherwise, return _x_.
    1. Log _a_.
    """
  expect_warnings(input, [
    "4: F, step 2.a: _x_ {may_be_undefined}",
    "5: F, step 3: _x_ {may_be_undefined}",
    "6: F, step 4: this step can never be reached",
  ])
}

test "a Let's substeps are checked before it, and prose after a Return at it" with scenarios {
  input = """
    # @F(_a_)
    1. If _a_ is 0, let _x_ be 1.
    1. Let _y_ be the result of these steps:
       1. Log _y_.
    1. Return _y_. The caller also gets _x_.
    """
  expect_warnings(input, [
    "4: F, step 2.a: _y_ {may_be_undefined}",
    "5: F, step 3: _x_ {may_be_undefined}",
  ])
}

// Closures and searches.

test "a closure is numbered and linked as any substeps are" with scenarios {
  input = """
    # @A(_a_)
    1. Let _b_ be 1.
    1. Let _f_ be {closure("parameters (_v_, _w_)", "_a_ and _b_")}:
       1. If _v_ is 0, throw an error.
       1. Let _t_ be _a_ + _b_.
       1. \{#sum} Return _t_ + _w_.
    1. Return _f_, which ends at step [#sum].
    """
  stdout = """
    # §1 A(_a_)

    1. Let _b_ be 1.
    2. Let _f_ be {closure("parameters (_v_, _w_)", "_a_ and _b_")}:
       a. If _v_ is 0, throw an error.
       b. Let _t_ be _a_ + _b_.
       c. Return _t_ + _w_.
    3. Return _f_, which ends at step 2.c.

    """
  expect_printed(input, stdout)
}

test "a MatcherContinuation that captures is a closure, which can be called" with scenarios {
  input = """
    # @F(_a_)
    1. Let _d_ be a new MatcherContinuation with parameters (_y_) that captures _a_ {performs}:
       1. Return _y_ + _a_.
    1. Return _d_(_a_).
    """
  expect_warnings(input, [])
}

test "a mistake in a closure or after a search is warned about" with scenarios {
  (steps, warning) = each(
    (
      "1. Let _b_ be 1.\n1. Return {closure("no parameters", "_a_")}:\n   1. Return _a_ + _b_.",
      "4: A, step 2.a: _b_ isn't captured by the closure in step 2",
    ),
    (
      "1. Let _f_ be {closure("no parameters", "nothing")}:\n   1. Let _t_ be 1.\n1. Return _t_.",
      "4: A, step 2: _t_ is never defined",
    ),
    (
      "1. Return {closure("parameters (_v_)", "nothing")}:\n"
        + "   1. Return {closure("no parameters", "_v_ and _a_")}:\n      1. Return _v_ + _a_.",
      "3: A, step 1.a: _a_ isn't captured by the closure in step 1",
    ),
    (
      "1. Let _f_ be {closure("no parameters", "_a_")}:\n   1. If _a_ is 0, go to step [#end].\n"
        + "1. \{#end} Return _f_.",
      "3: A, step 1.a: a jump can't lead into or out of a closure",
    ),
    (
      "1. For each element _e_ of _a_, do\n"
        + "   1. If _e_ is open, queue {closure("no parameters", "_e_")}:\n"
        + "      1. If _e_ is 0, break.",
      "4: A, step 1.a.i: this Break or Continue isn't in a loop",
    ),
    (
      "1. If there exists an integer _j_ such that _j_ < _a_, log _j_.\n1. Return _j_.",
      "3: A, step 2: _j_ {may_be_undefined}",
    ),
  )
  expect_warnings("# @A(_a_)\n{steps}", [warning])
}

test "the names that \"such that\" brings in aren't warned about" with scenarios {
  input = """
    # @A(_a_)
    1. Assert: There is no integer _z_ such that _z_ is _a_.
    1. If _a_ contains a Record _r_ such that _r_.[[Key]] is 0, then
       1. Return _r_.
    1. Let _n_ be an integer such that _n_ > _a_.
    1. Let _m_ be the smallest non-negative integer _k_ such that _k_ > _n_.
    1. If there exists an element _e_ of _a_ such that _e_ > _m_, return _e_.
    1. Return _m_.
    """
  expect_warnings(input, [])
}

// Calls of closures.

test "a wrong call of a closure is warned about on the line of its name" with scenarios {
  (steps, warning) = each(
    (let_sum + "1. Return _f_(1).", "4: A, step 2: _f_ takes 2 arguments, but is given 1"),
    (let_sum + "1. Return _f_(1, 2.", "4: A, step 2: the call of _f_ has no closing parenthesis"),
    (
      let_closure("_f_", "no parameters", "_a_", "_a_")
        + let_closure("_g_", "parameters (_v_)", "_f_", "_f_(_v_)")
        + "1. Return _g_(1).",
      "5: A, step 2.a: _f_ takes 0 arguments, but is given 1",
    ),
    (
      let_closure("_f_", "parameters (_v_ [, _w_])", "nothing", "_v_")
        + "1. Return the sum of _f_(1), _f_(1, 2) and\n   _f_(1, 2, 3).",
      "5: A, step 2: _f_ takes 1 to 2 arguments, but is given 3",
    ),
    (
      let_closure("_f_", "parameters (_v_, ..._rest_)", "nothing", "_rest_")
        + "1. If _a_ is 0, return @A(_f_(1, 2, _f_())).",
      "4: A, step 2: _f_ takes at least 1 argument, but is given 0",
    ),
  )
  expect_warnings("# @A(_a_)\n{steps}", [warning])
}

test "a correct call of a closure and its mentions are printed as typed" with scenarios {
  mentions = "Log _f_ (the sum), \"_f_(1)\" and `_f_()`."
  call = "Return _f_(« 1, 2 », _a_(\"x, y\", 2, 3))."
  stdout = "# §1 A(_a_)\n\n{let_sum.replace("   1.", "   a.")}2. {mentions}\n3. {call}\n"
  expect_printed("# @A(_a_)\n{let_sum}1. {mentions}\n1. {call}\n", stdout)
}

test "calls in prose, of callbacks and of unreadable closures aren't counted" with scenarios {
  input = "# @A(_a_){each("", " calls _f_()")}\nIt ends by calling _f_().\n\n{let_sum}"
    + let_closure("_g_", "parameters (_v_ and _w_)", "nothing", "_v_ + _w_")
    + "1. Return _f_(_g_(1), 2).\n# @B(_f_)\n1. Return _f_(1)."
  expect_warnings(input, [])
}

test "a Set changes which closure is called, and defines nothing" with scenarios {
  input = "# @F(_a_, _b_)\n" + let_closure("_f_", "parameters (_v_)", "nothing", "_v_") + """
    1. Set _f_.[[Name]] to "f".
    1. Perform _f_(1, 2).
    1. Set _f_ to _b_.
    1. Perform _f_(1, 2, 3).
    1. Set _f_ to {closure("parameters (_v_, _w_)", "nothing")}:
       1. Return _v_ + _w_.
    1. Perform _f_(1, 2).
    1. Perform _f_(1).
    1. Set _g_ to _f_.
    """
  expect_warnings(input, [
    "5: F, step 3: _f_ takes 1 argument, but is given 2",
    "11: F, step 8: _f_ takes 2 arguments, but is given 1",
    "12: F, step 9: _g_ is never defined",
  ])
}

test "a Set in a closure changes no count outside it, and a Set of two names does" with scenarios {
  input = "# @F(_a_)\n" + let_closure("_f_", "parameters (_v_)", "nothing", "_v_") + """
    1. Queue {closure("no parameters", "_f_")}:
       1. Set _f_ to 0.
       1. Return _f_(1, 2).
    1. Log _f_(1, 2).
    1. Set _a_ and _f_ to 0.
    1. Log _f_(1, 2).
    1. Return _z_.
    """
  expect_warnings(input, [
    "7: F, step 3: _f_ takes 1 argument, but is given 2",
    "10: F, step 6: _z_ is never defined",
  ])
}
