#!/bin/sh
# Runs the built program, $PROGRAM, on documents that are far larger or deeper than a real one.
set -eu

# Makes a document with an awk program, and expects no warnings and this last line.
expect_last_line() {
  awk "BEGIN { $1 }" > in
  "$PROGRAM" --html in > page
  "$PROGRAM" in > out
  last=$(tail -n 1 out)
  [ "$last" = "$2" ] || { echo "expected '$2', but got '$last'"; exit 1; }
}

# The same, but expects this many warnings.
expect_warnings() {
  awk "BEGIN { $1 }" > in
  code=0
  "$PROGRAM" in > out 2> err || code=$?
  count=$(wc -l < err)
  [ "$code" = 1 ] && [ "$count" -eq "$2" ] || { echo "got $count warnings, and code $code"; exit 1; }
}

# 5,000 algorithms of 40 steps each.
expect_last_line '
  for (a = 1; a <= 5000; a++) {
    print "# @A" a "(_p_)"
    for (s = 0; s < 20; s++) {
      print "1. {#s" s "} If _p_, let _v" s "_ be @A" a % 5000 + 1 "(_p_); else, go to step [#s0]."
      print "1. Print _v" s "_."
    }
  }
  print "# End"; print "See step [@A5000#s19]."' 'See step 39.'

# One algorithm with 5,000 variables, each of which takes a search.
expect_last_line '
  print "# @F()"
  for (s = 0; s < 5000; s++) { print "1. Let _v" s "_ be 0."; print "1. Print _v" s "_." }' \
  '10000. Print _v4999_.'

# Steps nested 3,000 deep.
expect_last_line '
  print "# @F(_p_)"
  for (s = 0; s < 3000; s++) { print indent "1. If _p_, then"; indent = indent " " }
  print "1. Return."' '2. Return.'

# 100,000 parameters, and as many nested branches and calls in one step.
expect_last_line '
  printf "# @F(_p_"; for (n = 0; n < 100000; n++) printf " [, _v%d_]", n; print ")"
  printf "1. "; for (n = 0; n < 100000; n++) printf "If _p_, "
  for (n = 0; n < 100000; n++) printf "@F("
  printf "0"; for (n = 0; n < 100000; n++) printf ")"
  print ""' 'Used by: §1 F step 1'

# 50,000 each of joined actions, joined branches and other values, in one step apiece.
expect_last_line '
  print "# @F(_p_)"
  printf "1. Log _p_"; for (n = 0; n < 50000; n++) printf ", and let _x_ be 1 if _p_; else 2"
  printf "\n1. Log _p_"; for (n = 0; n < 50000; n++) printf " and if _p_, log it and let _y_ be 1"
  printf "\n1. Let _z_ be 1 if _p_"; for (n = 0; n < 50000; n++) printf "; 2 and if _p_; else 3 if _p_"
  print "\n1. Return _x_ + _z_."' '4. Return _x_ + _z_.'

# 100,000 nested quotes, each with a stray bracket, as one argument.
expect_last_line '
  print "# @F(_p_)"
  printf "1. Log @F("; for (n = 0; n < 100000; n++) printf "“) ("
  for (n = 0; n < 100000; n++) printf "”"
  print ")."' 'Used by: §1 F step 1'

# 50,000 each of quotes that are never closed, Elses that wait for their Ifs, and Ifs joined to Lets.
expect_last_line '
  print "# @F(_p_)"
  printf "1. Log"; for (n = 0; n < 50000; n++) printf " \047a ‘b"
  printf "\n1. "; for (n = 0; n < 50000; n++) printf "If _p_, wait. "
  for (n = 0; n < 50000; n++) printf "Otherwise, wait. "
  printf "\n1. "; for (n = 0; n < 50000; n++) printf "Let _x_ be 1, and if _x_, "
  printf "return.\n1. Let _x_ be 1 if _p_"
  for (n = 0; n < 50000; n++) printf "; else 2 and let _x_ be 1 and if _p_"
  print "\n1. Return _x_."' '5. Return _x_.'

# 50,000 each of optional sentences, Elses in one Assert, and Asserts, in one step apiece.
expect_last_line '
  print "# @F(_p_)"
  printf "1. "; for (n = 0; n < 50000; n++) printf "(Optional) Return to the caller. When _p_, wait. "
  printf "\n1. "; for (n = 0; n < 50000; n++) printf "wait and "
  printf "Assert: it is 0"; for (n = 0; n < 50000; n++) printf " if _p_, else return"
  printf "\n1. "; for (n = 0; n < 50000; n++) printf "Assert: we wait and return if _p_; "
  print "\n1. Return _p_."' '4. Return _p_.'

# 50,000 each of wrapped numbers, other numbers, and lines that close a bracket, in one step.
expect_warnings '
  print "# @F()"; print "1. Add"
  for (n = 0; n < 50000; n++) { print "   2. Add"; print "aa. Add (`a"; print "A. b`"; print "1) add" }' \
  100000

# Closures nested 2,000 deep, each of which forgets to capture a variable of the outermost.
expect_warnings '
  print "# @F(_p_)"
  for (s = 0; s < 2000; s++) {
    print indent "1. Return a closure with parameters (_v" s "_) that captures _p_ for the following steps:"
    indent = indent " "
    print indent "1. Log _p_, _v" s "_ and _v0_."
  }' 1999

# 2,000 closures side by side, and 50,000 each of parameters, captures and openings in one step.
expect_last_line '
  print "# @F(_p_)"
  for (s = 0; s < 2000; s++) {
    print "1. Let _f_ be a closure with parameters (_v_) that captures _p_ for the following steps:"
    print "  1. Return _p_ + _v_."
  }
  printf "1. Queue"; for (n = 0; n < 50000; n++) printf " a closure with no parameters that captures _p_ as"
  printf " a closure with parameters (_v_"; for (n = 0; n < 50000; n++) printf ", _v%d_", n
  printf ") that captures _p_"; for (n = 0; n < 50000; n++) printf "; _f_"
  print " for the following steps:\n  1. Return _v_ + _f_."' '   a. Return _v_ + _f_.'

# 50,000 each of searches in branches, in one condition, in prose and in an Assert, and of a
# Let's names and values, in one step apiece.
expect_last_line '
  print "# @F(_p_)"
  printf "1. "; for (n = 0; n < 50000; n++) printf "If there is an _e_ such that _e_, "
  printf "log _e_.\n1. If _p_"; for (n = 0; n < 50000; n++) printf ", and there is an _e%d_ such that _e%d_", n, n
  printf ", wait.\n1. Log"; for (n = 0; n < 50000; n++) printf " the smallest smallest _k_"
  printf " such that _k_"; for (n = 0; n < 50000; n++) printf ", if there is no _j_ such that _j_, and log _k_"
  printf "\n1. Assert:"; for (n = 0; n < 50000; n++) printf " there is a _z%d_ such that _z%d_", n, n
  printf "\n1. Let _n_"; for (n = 0; n < 50000; n++) printf ", _n%d_", n
  printf " be 0 if _p_"; for (n = 0; n < 50000; n++) printf "; else 1 such that _n%d_ if _p_", n
  print "; else 2.\n1. Return _n_."' '6. Return _n_.'

# A closure with 50,000 parameters, and 100,000 nested calls of it that each have one argument.
expect_warnings '
  print "# @F()"
  printf "1. Let _f_ be a closure with parameters (_v_"; for (n = 0; n < 50000; n++) printf ", _v%d_", n
  printf ") and the following steps.\n1. Log "; for (n = 0; n < 100000; n++) printf "_f_("
  printf "0"; for (n = 0; n < 100000; n++) printf ")"
  print ""' 100000

# One name with 20,000 Lets that all reach the later calls, and 2,000 names with two values each.
expect_warnings '
  print "# @F(_f_)"
  for (s = 0; s < 20000; s++) {
    print "1. Optionally, let _f_ be a closure with no parameters and the following steps."
    print "1. Log _f_() and _f_(1)."
  }
  for (s = 0; s < 2000; s++) {
    print "1. Let _g" s "_ be 0. Let _g" s "_ be a closure with no parameters and the following steps."
  }
  for (s = 0; s < 2000; s++) print "1. Log _g" s "_(1)."' 22000

# A closure that's captured 2,000 deep, and called wrongly at each depth.
expect_warnings '
  print "# @F()"; print "1. Let _f_ be a closure with no parameters and the following steps."
  for (s = 0; s < 2000; s++) {
    print indent "1. Return a closure with no parameters that captures _f_ for the following steps:"
    indent = indent " "
    print indent "1. Log _f_(1)."
  }' 2000

# 50,000 each of remarks before an If, reworded Ifs, bullets, NOTE steps, Sets and other values.
expect_last_line '
  print "# @F(_p_)"
  printf "1. "; for (n = 0; n < 50000; n++) printf "(_p_) "
  for (n = 0; n < 50000; n++) printf "but if **if** "
  printf "\n1. "; for (n = 0; n < 50000; n++) printf "Only if _p_, log (\"it.\") If _p_, wait. "
  print "\n1. While _p_:"; for (n = 0; n < 50000; n++) print "   - If _p_, break, if _p_"
  print "1. If _p_, wait."; for (n = 0; n < 50000; n++) print "1. NOTE: See _p_."
  print "1. Else, let _p_ be a job with no parameters that captures _p_ for the following steps."
  printf "1. Wait"; for (n = 0; n < 50000; n++) printf " and set _p_ to _p_()"
  printf "\n1. If _p_, return 1 if _p_"; for (n = 0; n < 50000; n++) printf "; 2 if _p_"
  printf "; 3 otherwise"; for (n = 0; n < 50000; n++) printf " (_p_)"
  printf "\n1. Return 1"; for (n = 0; n < 50000; n++) printf " when _p_; otherwise, return _p_"
  print "\n# End"' '# End'
