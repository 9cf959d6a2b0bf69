# Notes

## Open questions
None.

## Rules that must always hold
1. If some path reaches a use of a variable without defining it, I'm warned. If every path defines it, I'm not.
2. A step is called unreachable exactly when no path leads to it.
3. A reference prints the number that its step has now, and no two steps of an algorithm share a number.
4. My wording is never lost or changed, and the variables in it are checked even when it's unfamiliar, or is on a line that looks like a step.
5. A call with too few or too many arguments is reported, and a correct one isn't.
6. No document crashes or hangs the command, or puts its own markup in the web page.
7. A closure sees only what it takes, captures or defines. Nothing in its steps defines a variable for a step outside it, or changes whether that step can be reached.
8. The same arguments give the same count, whether I pass them to a closure or to an operation.
9. A call is never counted against a closure that its name can no longer stand for.

## Other rules
These are the ones that neither SPEC.md nor README.md gives.

### Lines and steps
- Only digits, one small letter from a to z or a numeral of i, v and x begin a step, with a dot. So the "aa." that's printed for a 27th substep is wording, and so is a bullet. Any kind of space can indent a line, or follow its number or its `#`.
- Steps count 1, a, i, and then start again with 1 at the fourth level. A paragraph between steps doesn't restart the count.
- A line that isn't a step, a heading or a fence carries on the step above it. After a blank line it has to be indented.
- Only backticks make a fence, and wording after one is a paragraph. The web page leaves out the fence and one word after its opening, which is taken for the name of a language. Other words on those lines are kept.
- A number that's alone on its line, as in "0.", ends the sentence above it, unless that line is blank or ends in a full stop or a colon, or something is indented under the number. Then it's an empty step.
- For a line that looks like a step, a letter may be of any alphabet. Its ")" can only close a bracket in the same step or paragraph, and if it's in quotes, a "(" in the same quotes. The step above an "aa." is the last one so far, even past a paragraph. A wrapped number that a paragraph or a fence separates from its step is warned about as part of a paragraph.
- Nothing is printed, and the exit code is 2, for a step outside an algorithm, a step that lines up with none above it, parameters that can't be read, a fence that's never closed, or text that isn't UTF-8.

### Marks and quotes
- A variable starts a word and begins with a letter, so neither `2_n_` nor `_2d_` is checked.
- A step has one label, straight after its number. Anywhere else, `{#a}` is ordinary text.
- These are reported: an operation that no heading declares, a reference to an unknown label, which is printed as it was written, and a mark that isn't closed, such as `_x`, `[@F#a` or a `{#a` that begins its wording. So is the second declaration of a label or an operation, and the first counts.
- Code ends at as many backticks as it began with. Backticks that are never closed are ordinary text.
- Quotes may be "straight", 'single', ‘curly single’ or “curly double”. A `'` opens one only after a space, a comma or an opening bracket, and no single mark closes one if a word touches it on the right. A `"` after a number is an inch mark, unless it closes a quote. A backslash escapes nothing, since `"\"` may mean a backslash, so a string with an escaped quote belongs in backticks.
- Variables and operations count in any quotes, so "@import" is reported and printed without its @. But a call is only a mention there, except in “curly double” ones, where it's checked, and a bracket that has no partner inside them is ordinary text.

### Sentences and stock phrases
- A dot and a space end a sentence, unless a word in lower case follows that can't begin a stock phrase. But "e.g.", "i.e.", "cf.", "vs.", "viz.", "resp." and "approx." never end one, and "etc." and "..." do so only before a capital. Inside quotes or parentheses a full stop counts only before a capital If, so after "(See below.)" a Return is prose.
- A stock phrase counts at the start of a step or a sentence, after a semicolon, or as the first one after a comma, a colon, "then" or "do" in an If or a loop. It also counts after Else, with nothing between but commas, colons, "do" and remarks in parentheses.
- Any number of remarks in parentheses may stand before a sentence's If, however that's led in. Their variables are checked before its condition.
- A bullet is one of `- * + • ◦ ‣ ▪`, with a space after it. If a branch or a loop leads to bullets by a comma, a colon, "then" or "do", their Ifs are inside it up to its full stop, since rule 1 would be broken if a bullet ended it. The "If" of "If-Match" begins no sentence after a bullet, or after a full stop in quotes.
- "Return to the caller" is a return even if more follows, as in "with `_x_`". But "the caller's …" and "the caller-…" are other places, so those are prose.
- A Break or a Continue has to end its phrase, or have a condition. So in "Break out of the loop and return", only the return counts.
- "NOTE:" makes the rest of its step prose, so a step whose last sentence is a NOTE makes no closure. Straight after another word, it has to be in capitals. Any number of NOTE steps may stand before an Else. They come before an Else if's condition, and a jump to one carries on to the Else.
- "Assert:" counts anywhere outside quotes and brackets, in upper or lower case, and runs past ", otherwise". It has no conditions, so a sought name in it can be used to its end.

### Conditions and "otherwise"
- The comma in "Repeat, while" or "Repeat, until", and those between a For each's names, don't end the condition. Any other comma before the names does, unless ", do" follows them, as in "For each own, enumerable key `_k_` of `_o_`, do".
- An If or a loop governs what's joined to its body when it follows "and" or "then", or a comma or a colon in prose. But an If that's followed at once by ", and" doesn't, as in "Close `_a_`, if it's open, and return".
- A condition that comes last doesn't reach past a semicolon, so "Let `_x_` be 1 if `_a_`; log `_x_`" is warned about. But prose between the condition and its own Else is part of the branch.
- When "if any" is tested for the punctuation after it, a remark in parentheses is passed over, and a quote or an asterisk isn't punctuation.
- An Else or an Otherwise answers one of these:
  - If it begins a step, the step above at the same depth, and there the first If that has no Else and is in no other branch or loop. It's reported if there's none. "Optionally" and "(Optional)" are Ifs for this, so an Else step under "(Optional) If …" belongs to the "(Optional)".
  - Inside a step, the nearest If in that step. After an assertion and a semicolon, the assertion's own "if" comes before that of an earlier sentence.
  - No If, if it ends a list of values. A Let may list several, as in "1 if `_a_`; 2 if `_b_`; otherwise 3", and a Let or a Return may end its list with "; 3 otherwise".
  - A Return or a Throw that always happens, if no If is open for it. After "if any" or "when" in a sentence that begins with the Return, an If in an earlier sentence doesn't count. The step returns whatever this fallback says, even if that's a jump.
- An "otherwise" with no comma, "and" or "or" between it and a condition, as in "unless told otherwise", doesn't count as a last word if a remark follows it or a semicolon precedes it. Nor does the one in "; continue otherwise" or "; break otherwise".

### Paths
- Conditions are never evaluated. Any branch may go either way, and any loop but an endless one may run no times. A loop isn't endless when its body is on the same line, so what that body defines doesn't count afterward.
- The substeps of an unfamiliar step may or may not run. So what they define doesn't count afterward, and a Return among them doesn't make later steps unreachable.
- The substeps of a Let or a Return that makes no closure are checked before it takes effect.
- A jump to a typed number, an unknown label or another algorithm is reported, and so is a Break or a Continue outside a loop. Each is then treated as prose.
- Only whole steps are called unreachable, and a run of them is reported once.

### Variables
- Variables have no block scope. One that every path defines stays defined after its branch or loop, and a second Let is allowed.
- An optional parameter is defined. Whether it's present isn't tracked.
- A variable is reported once for each step. In an unreachable step, it's reported only if its algorithm or closure never defines it. In an algorithm's paragraphs, it's reported only if neither the algorithm nor any of its closures takes or defines it. Outside algorithms, variables aren't checked.

### Closures and calls
- A step makes one closure at most, which is empty if the step has no substeps. If its last sentence has "closure with …" more than once before "following steps", the last counts. "Captures" counts only after that one's parameters, and only there does it let another word stand for "closure".
- A closure is made by the phrase that has "closure with …", even if other phrases follow. Its captures are checked there, even if a semicolon stands before them.
- A name is a call only if its parenthesis touches it. Commas in brackets or quotes don't separate arguments, but the one in 1,000 does.
- A closure's calls are counted only where its variable exists. So they aren't counted in a closure that doesn't capture the name or that has it as a parameter, or outside the closure that holds its Let. Nor is the call of a sought name.
- If a variable only ever stands for one closure, its calls are counted even before its Let, and in steps that can't be reached.
- After "Set `_f_` and `_g_` to", neither name's calls are counted. A Set in a closure changes no count outside it.

### Searches
- An If or a While is "leading", and so defines a sought name, if it begins a branch or a loop. That includes "Whenever" and an If in another's body. A search in a For each's header is in a condition that defines nothing.
- A sought name that defines nothing is "never defined" for other steps and for paragraphs. It doesn't undo an earlier definition.
- A Let's own names can be used after any "such that" in it, except that of a search in its condition. They can't be used in what's joined on, unless the Let has defined them by then.
