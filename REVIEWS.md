# Reviews

## 2027-01-07, at a5cfb6b

Tried about 140 small documents through the built command: calls of closures in each kind of phrase,
captured and defined again; conditions, joints and remarks; quotes, brackets, fences and CRLF. Also
tried a document given twice, the command piped into itself, a full disk, 300,000 jumbled algorithms,
and documents of up to 10 MB. Nothing crashed, and the slowest document took 4 seconds. Calls of
closures were counted as the ticket asks, apart from the gaps at the end.

### Bugs, worst first

Each example stands under `# @F(_a_, _b_)`. Rules are those of NOTES.md.

**1. An If is ignored after a word, a bullet or a remark, but the Let or Return in it counts.**

    1. But if _a_ is 0, then let _x_ be 1.
    1. Return _x_.

Step 2 should be warned about `_x_`, by rule 1 and README.md's "An If in the middle of a sentence
governs what's joined to its body". There's no warning, and the exit code is 0. It's the same with
`Only if`, `(Legacy) If`, `**If**`, `Log _a_. (See below.) If`, `Log "done." If`, or `- If` on a line
under `Do these:`. With `Finally, if` it's right. And the step after `Only if _a_ is 0, then return.`
is wrongly called unreachable.

**2. "For each", "while" or "if" after a comma in a condition changes where the If's body leads.**

    1. Repeat,
       1. If, while reading _a_, an error occurs, break.
    1. Return _a_.

The Break leaves the Repeat, so there should be no warning (rule 2). Step 2 "can never be reached".
With no Repeat around it, that Break should be reported, and isn't.

    1. If _a_, if present, is 0, then
       1. Let _x_ be 1.
    1. Else,
       1. Let _x_ be 2.
    1. Return _x_.

Both paths define `_x_` (rule 1), but it "isn't defined on every path that leads here". It's the same
under `If, for each _e_ of _a_, _e_ is 0, then` and `If _a_ is 0, if _b_ is 0, or if _b_ is 1, then`.
NOTES.md lets a stock phrase count after a comma in an If, but these are still in the condition.

**3. A last "otherwise" doesn't count after a semicolon.**

    1. Let _x_ be 1 if _a_ is 0; 2 otherwise.
    1. Return _x_.

README.md says that wording whose last word is "otherwise" always happens, so there should be no
warning. `_x_` "isn't defined on every path that leads here". It's the same after `Let _x_ be 1 if
_a_ is 0, and 2 otherwise (see below).` And the step after `Return 1 if _a_ is 0; 2 otherwise.` should
be called unreachable, and isn't.

**4. An Else inside a step is missed unless punctuation stands straight before it.**

    1. If _a_, let _x_ be 1, and otherwise let _x_ be 2.
    1. Return _x_.

There should be no warning, by rule 1 and "An Otherwise inside a step belongs to the nearest If".
Both steps are told that `_x_` "isn't defined on every path that leads here". It's the same with
`, or else let`, and with `If _a_ then let _x_ be 1 else let _x_ be 2.`

**5. The web page loses a longer run of backticks inside code.**

    1. Return `a``b`.

"Code ends at as many backticks as it began with", so the two in the middle should be shown (rule 4).
The page shows "ab".

### For the owner to decide

These follow README.md or NOTES.md, or neither settles them, but each could hurt. All were tried.

A mistake passes with exit code 0:
- A closure's calls aren't counted if its list is `(_v_: a Number, _w_: a String)`, or `(_v_, …_r_)`
  with a one-character ellipsis. Nothing says that counting is off.
- Nor are they counted through `Let _g_ be _f_`, or in `the largest _f_(_a_) such that …`.
- Two quoted backticks, as in ``"`" + _s_ + "`"``, make all that's between them code. Its variables
  and calls go unchecked, and a reference in it prints no number.
- `Let _x_ be red, green, or blue if _a_ is 0` always defines `_x_`. So do `Let _x_ be 1 when _a_ is
  0`, `Let _x_ be 1 (if _a_ is 0)` and `Otherwise, when _b_ is 0, close it and let _x_ be 1`.
- `1.Return _a_.`, with no space, is wording of the step above, and isn't warned about.
- Steps between `<!--` and `-->`, or between `~~~` lines, still count, and define their variables.
- Wording that follows substeps joins the last substep, even if it lines up with their parent's. So
  it may use what only that branch defines.

A correct proposal is warned about, or refused:
- After `Set _f_ to a closure …` with other parameters, the right call is reported and the wrong one
  passes.
- `Let _g_ be _a_, and register a closure with …` has `_g_`'s calls counted against that closure.
- `_f_(..._a_)` is given 1 argument and `_f_(⟨1, 2⟩, 3)` is given 3, as an operation would be.
- `Throw an error when _a_ is 0` and `Throw a TypeError, RangeError, or SyntaxError if _a_ is bad`
  always throw.
- `_k_` is "never defined" in `For each key _k_ and value _v_ of _a_`, in `Then, let _k_ be 1`, and
  in `Let _j_ be 1, let _k_ be 2, and let _l_ be 3`.
- An introduction that's wrapped before `2015. Since then` gets the whole document refused.
