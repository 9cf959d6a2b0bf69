# Notes

## Open questions
None. README.md gives the notation and the stock phrases.

## Rules that must always hold
1. If some path reaches a use of a variable without defining it, I'm warned. If every path defines it, I'm not.
2. A step is called unreachable exactly when no path leads to it.
3. A reference prints the number that its step has now, and no two steps of an algorithm share a number.
4. My wording is never lost or changed, and the variables in it are checked even when it's unfamiliar, or is on a line that looks like a step.
5. A call with too few or too many arguments is reported, and a correct one isn't.
6. No document crashes or hangs the command, or puts its own markup in the web page.
7. A closure sees only what it takes, captures or defines. Nothing in its steps defines a variable for a step outside it, or changes whether that step can be reached.
8. The same arguments give the same count, whether I pass them to a closure or to an operation.
9. A call is never counted against a closure that its name can no longer stand for.

## Other rules
- The readings in README.md's table of limits are rules too, and not faults to be mended.
- Conditions are never evaluated. Any branch may go either way, and any loop but a bare `Repeat,` or `Repeat the following steps:` may run no times.
- "Repeat," isn't endless when its body is on the same line, so what that body defines doesn't count afterward.
- The substeps of an unfamiliar step may or may not run. So what they define doesn't count afterward, and a Return among them doesn't make later steps unreachable.
- Variables have no block scope. One that every path defines stays defined after its branch or loop, and a second Let is allowed.
- An optional parameter is defined. Whether it's present isn't tracked.
- A variable starts a word and begins with a letter, so neither `2_n_` nor `_2d_` is checked.
- A stock phrase counts at the start of a step or a sentence, after a semicolon, or as the first one after a comma, a colon, "then" or "do" in an If or a loop. It also counts after Else, with nothing between but commas, colons, "do" and remarks in parentheses. README.md has the rules for "and" and "then".
- A dot and a space end a sentence, unless a word in lower case follows that can't begin a stock phrase. But "e.g.", "i.e.", "cf.", "vs.", "viz.", "resp." and "approx." never end one, and "etc." and "..." do so only before a capital.
- A full stop doesn't count inside quotes or parentheses, unless it ends them and a space and a capital If follow. So after "(See below.)" a Return is prose.
- Any number of remarks in parentheses may stand before a sentence's "If", "But if", "Only if" or `**If**`. Their variables are checked before its condition.
- A bullet is one of `- * + • ◦ ‣ ▪`, with a space after it. The "If" of "If-Match" begins no sentence after a bullet, or after a full stop in quotes.
- If a branch or a loop leads to bullets by a comma, a colon, "then" or "do", their Ifs are inside it up to its full stop, since rule 1 would be broken if a bullet ended it.
- "Return to the caller" is a return even if more follows, as in "with `_x_`". But "the caller's …" and "the caller-…" are other places, so those are prose.
- A Break or a Continue has to end its phrase, or have a condition, with or without a comma. So in "Break out of the loop and return", only the return counts.
- The comma in "Repeat, while" or "Repeat, until", and those between a For each's names, don't end the condition. Any other comma before the names does, unless ", do" follows them, as in "For each own, enumerable key `_k_` of `_o_`, do".
- A branch or a loop on one line runs past semicolons to its full stop. It runs on if an Else is still to come for it or for an If inside it, or if it's the Else or Else if that begins its step. A branch or a loop inside one that runs on still ends at its own full stop.
- An If or a loop governs what's joined to its body when it follows "and" or "then", or a comma or a colon in prose. But an If that's followed at once by ", and" doesn't, as in "Close `_a_`, if it's open, and return".
- A condition that comes last doesn't reach past a semicolon, so "Let `_x_` be 1 if `_a_`; log `_x_`" is warned about. Prose between the condition and its own Else is still part of the branch.
- An Otherwise inside a step belongs to the nearest If in that step. One that begins a step belongs to the step above it at the same depth, and there to the first If that has no Else and is in no other branch or loop. It's reported if there's none.
- Steps that are only a NOTE, with no substeps, are passed over between an If and its Else. They come before an Else if's condition, and a jump to one carries on to the Else.
- "Optionally" and "(Optional)" can take an Else, as an If does. So an Else step under "(Optional) If …" belongs to the "(Optional)".
- A Let may have several other values, as in "1 if `_a_`; 2 if `_b_`; otherwise 3". Their "otherwise" doesn't belong to any If. A Let or a Return may also end them with "; 3 otherwise".
- An "otherwise" with no comma, "and" or "or" between it and a condition, as in "unless told otherwise", doesn't count as a last word if a remark follows it or a semicolon precedes it. Nor does the one in "; continue otherwise" or "; break otherwise".
- An Otherwise after a Return or a Throw that always happens is its other value if no If is open for it. After "if any" or "when" in a sentence that begins with the Return, an If in an earlier sentence doesn't count. The step returns whatever the other value says, even if that's a jump.
- After "if any", a remark in parentheses is passed over, and a quote or an asterisk isn't punctuation. A phrase that begins with "If any," is still a branch.
- "NOTE:" makes the rest of its step prose. Straight after another word, it has to be in capitals.
- "Assert:" counts anywhere outside quotes and brackets, in upper or lower case, and runs past ", otherwise". An "; otherwise" after it does count, and answers the assertion's own "if" before that of an earlier sentence.
- The substeps of a Let or a Return that makes no closure are checked before it takes effect.
- A step makes one closure at most. If its last sentence has "closure with …" more than once before "following steps", the last counts, and "captures" counts only after it. Another word stands for "closure" only if "captures" comes after its parameters and before "following steps". A closure with no substeps is empty, and none is made in an Assert.
- A step whose last sentence is a NOTE makes no closure.
- A closure is made by the phrase that has "closure with …", even if other phrases follow. Its captures are checked there, even if a semicolon stands before them.
- An If or a While is "leading", and so defines a sought name, if it begins a branch or a loop. That includes "Whenever", "Repeat, while" and an If in another's body, but not the If in "Finally, if …".
- A search counts in a For each's header, as in a condition that defines nothing.
- A sought name can be used after ", otherwise" only in an Assert. Elsewhere that path never made the search.
- An Assert has no conditions, so a sought name in it can be used to its end.
- A sought name that defines nothing is "never defined" for other steps and for paragraphs. It doesn't undo an earlier definition.
- A Let's own names can be used after any "such that" in it, except that of a search in its condition. They can't be used in what's joined on, unless the Let has defined them by then.
- In an unreachable step, a variable is reported only if its algorithm or closure never defines it. In an algorithm's paragraphs, it's reported only if neither the algorithm nor any of its closures takes or defines it. Outside algorithms, variables aren't checked.
- A variable is reported once for each step, and a run of unreachable steps once. Only whole steps are called unreachable.
- A jump to a typed number, an unknown label or another algorithm is reported, as is one into or out of a closure, and a Break or a Continue outside a loop. Each is then treated as prose.
- A reference to an unknown label is reported, and printed as it was written.
- If a label or an operation is declared twice, the second is reported and the first counts.
- A name is a call only if its parenthesis touches it. Commas in brackets or quotes don't separate arguments, but the one in 1,000 does.
- A closure's calls are counted only where its variable exists. So they aren't counted in a closure that doesn't capture the name or that has it as a parameter, or outside the closure that holds its Let. Nor is the call of a sought name.
- When calls are counted, "Set `_f_` and `_g_` to" acts as that Let would, so neither name's are counted afterward. A Set in a closure changes no count outside it.
- If a variable only ever stands for one closure, its calls are counted even before its Let, and in steps that can't be reached.
- A variable's call that isn't counted is never warned about for having no closing parenthesis.
- 'Single' and ‘curly single’ quotes count as "straight" ones do. But a `'` opens a quote only after a space, a comma or an opening bracket, and neither kind closes one if a word touches it on the right. A `"` after a number is an inch mark, unless it closes a quote.
- A backslash doesn't escape a quote, since `"\"` may mean a backslash. So a string with an escaped quote in it can make a call's count wrong, unless it's in backticks.
- A variable and an operation's name count in quotes, so "@import" is reported and printed without its @. Backticks avoid that. But a call in "straight" or 'single' quotes is only a mention, and its count isn't checked.
- A call in “curly double quotes” is checked, and a bracket that has no partner inside them is ordinary text.
- An operation that no heading declares is reported, and so is a mark that isn't closed, such as `_x`, `[@F#a` or a `{#a` that begins its wording.
- A step has one label, straight after its number. Anywhere else, `{#a}` is ordinary text.
- Code ends at as many backticks as it began with. Backticks that are never closed are ordinary text.
- Steps count 1, a, i, and then start again with 1 at the fourth level. A paragraph between steps doesn't restart the count.
- A no-break space, or any other kind, can indent a line or follow its number or its `#`.
- A line that isn't a step, a heading or a fence carries on the step above it. After a blank line it has to be indented. Bullets aren't steps. Only backticks make a fence, and wording after one is a paragraph.
- Only digits, one small letter from a to z or a numeral of i, v and x begin a step, with a dot. So the "aa." that's printed for a 27th substep is wording.
- For a line that looks like a step, a letter may be of any alphabet. Its ")" can only close a bracket in the same step or paragraph, and if it's in quotes, a "(" in the same quotes. The step above an "aa." is the last one so far, even if a paragraph stands between them.
- A number that's alone on its line, as in "0.", ends the sentence above it, unless that line is blank or ends in a full stop or a colon, or something is indented under the number. Then it's an empty step.
- A wrapped number that a paragraph or a fence separates from its step becomes part of a paragraph. It's still warned about.
- A document with warnings is still printed.
- Nothing is printed, and the exit code is 2, for a step outside an algorithm, a step that lines up with none above it, parameters that can't be read, a fence that's never closed, or text that isn't UTF-8.
- The web page leaves out a fence and one word after its opening, which is taken for the name of a language. Other words on those lines are kept.
- Markdown's emphasis, links and tables are printed as they were typed, on the web page too.
