#!/bin/sh
# Runs the built program, $PROGRAM, with its C half.
set -eu

expect_line() {
  grep -qxE -- "$1" out || { echo "expected a line '$1', but got: $(tail -n 20 out)"; exit 1; }
}

"$PROGRAM" compare cover tab 6 tab 3 cover --jam feeder@2 > out
expect_line '  sets 1-3: FAULTY, page 3 is on tab 2, not tab 1'
expect_line 'stack +WRONG +right'

code=0
"$PROGRAM" compare staple 2> out || code=$?
test "$code" = 2
expect_line 'unjam: PARTS has to be cover, tab or a number of pages .*'

# Standard output is closed, so the report or the help is lost.
for argument in 1 --help; do
  code=0
  "$PROGRAM" compare "$argument" 2> out >&- || code=$?
  test "$code" = 3
  expect_line 'unjam: the output is incomplete: .*'
done

# A long run, and then a thick booklet.
"$PROGRAM" compare cover tab 6 tab 3 cover --sets 20000 --random 5000 > out
expect_line '  sets 1-20000: good'
"$PROGRAM" compare cover tab 100000 tab 99999 cover --random 20 > out
expect_line 'stack +[A-Za-z]+ +right'

# The long run again, with a double feed every 41 ticks and a reload every 53.
trays=$(seq -f '--double %.0f' 0 41 240000; seq -f '--reload %.0f' 0 53 240000)
"$PROGRAM" compare cover tab 6 tab 3 cover --sets 20000 --random 5000 $trays > out
expect_line '  sets 1-20000: good'

"$PROGRAM" sweep cover tab 6 tab 3 tab 1 tab 8 cover --cuts 3 --sets 4 > out
expect_line 'all +[0-9]+ +[1-9][0-9]* +0 .*'
"$PROGRAM" sweep cover tab 6 tab 3 tab 1 tab 8 cover --cuts 3 --sets 4 --trays > out
expect_line 'double +72 +22 +0 .*'
expect_line 'reload +80 +[1-9][0-9]* +0 .*'

# The end of the largest order, which would take hours if the earlier sets cost anything.
"$PROGRAM" compare cover tab 6 tab 3 cover --sets 2147483647 --first-set 2147463648 \
  --random 5000 $trays > out
expect_line '  sets 2147463648-2147483647: good'
expect_line '  good sets +[0-9]+/20000 +20000/20000'
"$PROGRAM" sweep cover tab 6 tab 3 cover --sets 2147483647 --first-set 2147483645 --trays > out
expect_line 'all +370 +91 +0 +3952 +1893'

# So many jams are all spent on the first set.
"$PROGRAM" compare 100 --sets 100 --random 2000 > out
test "$(grep -cx '  UNTRIED: no restart came after a delivery' out)" = 2

# A long order of thin booklets, in which the old recovery loses sets and goes back over others.
"$PROGRAM" compare 2 --sets 50000 --random 10000 > out
expect_line '    GOES BACK over set 13621, already delivered'
expect_line '  set 13524: MISSING'
expect_line '  sets 1-50000: good'
