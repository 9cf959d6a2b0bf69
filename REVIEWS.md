# Reviews

What has been fixed is taken out, and the other bugs keep their numbers.

## 2027-01-07, at a5cfb6b

Tried about 140 small documents through the built command: calls of closures in each kind of phrase,
captured and defined again; conditions, joints and remarks; quotes, brackets, fences and CRLF. Also
tried a document given twice, the command piped into itself, a full disk, 300,000 jumbled algorithms,
and documents of up to 10 MB. Nothing crashed, and the slowest document took 4 seconds. Calls of
closures were counted as the ticket asks, apart from the gaps at the end.

### Bugs, worst first

Each example stands under `# @F(_a_, _b_)`. Rules are those of NOTES.md.

**2. "For each", "while" or "if" after a comma in a condition changes where the If's body leads.**

    1. Repeat,
       1. If, while reading _a_, an error occurs, break.
    1. Return _a_.

The Break leaves the Repeat, so there should be no warning (rule 2). Step 2 "can never be reached".
With no Repeat around it, that Break should be reported, and isn't.

    1. If _a_, if present, is 0, then
       1. Let _x_ be 1.
    1. Else,
       1. Let _x_ be 2.
    1. Return _x_.

Both paths define `_x_` (rule 1), but it "isn't defined on every path that leads here". It's the same
under `If, for each _e_ of _a_, _e_ is 0, then` and `If _a_ is 0, if _b_ is 0, or if _b_ is 1, then`.
NOTES.md lets a stock phrase count after a comma in an If, but these are still in the condition.

**4. An Else inside a step is missed unless punctuation stands straight before it.**

    1. If _a_, let _x_ be 1, and otherwise let _x_ be 2.
    1. Return _x_.

There should be no warning, by rule 1 and "An Otherwise inside a step belongs to the nearest If".
Both steps are told that `_x_` "isn't defined on every path that leads here". It's the same with
`, or else let`, and with `If _a_ then let _x_ be 1 else let _x_ be 2.`

**5. The web page loses a longer run of backticks inside code.**

    1. Return `a``b`.

"Code ends at as many backticks as it began with", so the two in the middle should be shown (rule 4).
The page shows "ab".

### For the owner to decide

These follow README.md or NOTES.md, or neither settles them, but each could hurt. All were tried.

A mistake passes with exit code 0:
- A closure's calls aren't counted if its list is `(_v_: a Number, _w_: a String)`, or `(_v_, …_r_)`
  with a one-character ellipsis. Nothing says that counting is off.
- Nor are they counted through `Let _g_ be _f_`, or in `the largest _f_(_a_) such that …`.
- Two quoted backticks, as in ``"`" + _s_ + "`"``, make all that's between them code. Its variables
  and calls go unchecked, and a reference in it prints no number.
- `Let _x_ be red, green, or blue if _a_ is 0` always defines `_x_`. So do `Let _x_ be 1 when _a_ is
  0`, `Let _x_ be 1 (if _a_ is 0)` and `Otherwise, when _b_ is 0, close it and let _x_ be 1`.
- `1.Return _a_.`, with no space, is wording of the step above, and isn't warned about.
- Steps between `<!--` and `-->`, or between `~~~` lines, still count, and define their variables.
- Wording that follows substeps joins the last substep, even if it lines up with their parent's. So
  it may use what only that branch defines.

A correct proposal is warned about, or refused:
- `Let _g_ be _a_, and register a closure with …` has `_g_`'s calls counted against that closure.
- `_f_(..._a_)` is given 1 argument and `_f_(⟨1, 2⟩, 3)` is given 3, as an operation would be.
- `Throw an error when _a_ is 0` and `Throw a TypeError, RangeError, or SyntaxError if _a_ is bad`
  always throw.
- `_k_` is "never defined" in `For each key _k_ and value _v_ of _a_`, in `Then, let _k_ be 1`, and
  in `Let _j_ be 1, let _k_ be 2, and let _l_ be 3`.
- An introduction that's wrapped before `2015. Since then` gets the whole document refused.

## 2027-01-07, second review, at bd84799

Looked where the review above didn't. Tried about 240 small documents through the built command:
steps of several sentences, loops and their headers, jumps and labels, headings, wrapped numbers, and
prose that resembles a stock phrase. Also tried the options, odd file names, a link, closed streams,
other encodings, and 19 large documents of different shapes, as text and as a web page. Nothing
crashed or took over 2 seconds, and no reference printed a wrong number. The bugs above are still
open, and aren't repeated.

### Bugs, worst first

Each example stands under `# @F(_a_, _b_)`. Rules are those of NOTES.md.

**4. A loop or an If loses its substeps if a NOTE or another sentence follows its header.**

    1. For each _e_ of _a_, run these steps. NOTE: Order matters.
       1. If _e_ is 0, break.

The substeps are the loop's body, so there should be no warning (rule 1), and there's none without
the NOTE. The Break "isn't in a loop", and `_e_` "isn't defined on every path that leads here". It's
the same with `They may throw.` for the NOTE. And a Let under `If _a_ is 0, do the following. NOTE: …`
doesn't count afterward, even if the Else has the same Let.

**5. Prose is taken for a stock phrase: any "repeat", and an "if" in a longer name.**

    1. Repeat the lookup and let _x_ be its result.
    1. Return _x_.

That's none of README.md's loops, so there should be no warning, and there's none with "Redo". Both
steps are told that `_x_` "is never defined". And the Break in `If _a_ is 0, repeat the lookup and
break.` doesn't leave the loop around it, so a Let that it skips still counts.

    1. Let _x_ be the If-Match header of _a_.
    1. Return _x_.

There's no condition, but `_x_` "isn't defined on every path that leads here" (rule 1). It's the same
with `the if-statement in _a_` and `_a_.if`.

**6. An "otherwise" that answers an "if" in prose is given to the If around it.**

    1. If _a_ is open, set _b_ to 1 if it's 0; otherwise set _b_ to 2.
    1. Else, log _b_.

"An Otherwise inside a step belongs to the nearest If", so there should be no warning, and there's
none with `let _b_ be` for `set _b_ to`. Step 2 is told "this Else or Otherwise doesn't follow an If".

**7. A straight quote inside curly quotes pairs up with one outside them.**

    1. Return @F(“"”, “"”).

That's two arguments, so there should be no warning (rule 5), and there's none for `@F('"', '"')`. It
says "F takes 2 arguments, but is given 1". And the wrong call in `“"” + @F(1) + “"”` isn't reported.

### For the owner to decide

These follow README.md or NOTES.md, or neither settles them, but each could hurt. All were tried.

A mistake passes with exit code 0:
- A last "otherwise" makes its phrase always happen, even where it means Else. So `Let _x_ be 1 if _a_
  is 0, and let _y_ be 2 otherwise` always defines `_y_`. And the step after `Log _a_ if it's valid,
  and throw an error otherwise` is called unreachable.
- If the bullets under `If all of these hold:` end in full stops, a `then let _x_ be 1` after them
  always happens.
- These jumps are prose, with no warning, so a Let that they skip still counts: `go to the step
  [#end]`, `go to substep [#end]`, `skip to step [#end]`, `jump to the step labelled [#end]` and
  `break (the list is empty)`. So is the second in `Go to step [#one] if _a_ is 0, or go to step [#two]
  otherwise`.
- `U+0022 (")` opens a quote if there's another `"` later in the step. So the call in `If _a_ is
  U+0022 ("), return @F(1) + "x"` isn't counted, and a Let in that place isn't seen.
- A step's wording after a fenced block is a paragraph, so it may use what only one branch defines.
- `If _a_ doesn't contain an _e_ such that _e_ > 0, return _e_` and `Let _m_ be the smallest _k_ such
  that _k_ > _m_` pass, as README.md says. So do `2_n_`, `π_r_` and `2@F(1)`.
- No steps are found in a file whose lines end in a lone CR, or that's UTF-16 with no byte order mark.
  If two files with UTF-8 marks are joined by `cat`, the second's first heading becomes wording.

A correct proposal is warned about, or refused:
- A loop's own name is undefined in `For each integer _i_ in the range 0 ≤ _i_ < _a_` and `For each _e_
  of _a_ in ascending order of _e_.[[Key]]`. It's "never defined" in `For each integer _i_ starting
  with 0 such that …` and `For each element _e_ (a String) of _a_`.
- `Let _x_ be 1 and _y_ be 2` doesn't define `_y_`, and `Let _x_ (a Number) be 1` doesn't define `_x_`.
- `If _a_ is 0, let _x_ be 1; if _a_ is 1, let _x_ be 2; otherwise let _x_ be 3` may leave `_x_`
  undefined, though with three Returns it always returns.
- `Note that we may close _a_ and return early` returns, as it does after `**NOTE**:` or `NOTE 1:`.
- `_x₁_` and `_x′_` are marks that aren't "closed properly".
- Steps whose numbers are lined up on the right, as ` 9.` above `10.`, get the document refused.
