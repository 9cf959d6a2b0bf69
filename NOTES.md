# Notes

## Open questions
SPEC.md is a brief, so these were decided here. README.md gives the notation and the stock phrases.

- **Which marks does the team use?** We chose `_x_`, `@Operation`, `{#label}` and `[#label]`.
- **Do the substeps of an unfamiliar step always run?** We assume that they may or may not. So what they define doesn't count afterward, and a Return among them doesn't make later steps unreachable.
- **Can unfamiliar wording define a variable,** as in "there exists an integer `_i_`"? No: each variable in it counts as a use.
- **Is an optional parameter defined?** Yes. Whether it's present isn't tracked.
- **Should warnings fail a build?** The document is still printed, and the exit code is 1.

## Rules that must always hold
1. If some path reaches a use of a variable without defining it, I'm warned. If every path defines it, I'm not.
2. A step is called unreachable exactly when no path leads to it.
3. A reference prints the number that its step has now, and no two steps of an algorithm share a number.
4. My wording is never lost or changed, and the variables in it are checked even when it's unfamiliar.
5. A call with too few or too many arguments is reported, and a correct one isn't.
6. No document crashes or hangs the command, or puts its own markup in the web page.
