#!/bin/sh
# Runs the built program, $PROGRAM, on hundreds of copybooks and on the longest possible record.
set -eu

awk 'BEGIN {
  for (n = 1; n <= 500; n++) {
    file = "layout" n ".cpy"
    print "       01 RAW PIC X(4018)." > file
    print "       01 R REDEFINES RAW." > file
    print "       05 CUST-NO PIC 9(8)." > file
    for (i = 0; i < 400; i++) print "       05 F" i " PIC X(10). *> POS " 9 + 10 * i > file
    print "       05 FILLER PIC X(10)." > file
    close(file)
  }
}'
"$PROGRAM" CUST-NO 12 layout*.cpy > out
grep -qx '500 layouts widened' out
test "$(grep -c '^  moved ' out)" = 200000
grep -q 'F399 PIC X(10). \*> POS 4003$' layout500.cpy

cat > longest.cpy <<END
       01 R.
       05 T OCCURS 50000000.
       10 CUST-NO PIC 9(8).
       05 FILLER PIC X(599999999).
END
"$PROGRAM" CUST-NO 12 longest.cpy > out
grep -q 'keeps its 999,999,999 bytes' out
grep -q 'FILLER PIC X(399999999)' longest.cpy

# The last check compares the views in every repetition, of tables that differ in shape.
cat > views.cpy <<END
       01 R.
       05 T OCCURS 2000000.
       10 CUST-NO PIC 9(8).
       05 FILLER PIC X(9000000).
       01 V REDEFINES R.
       05 PAIR PIC X(16) OCCURS 1000000.
END
"$PROGRAM" CUST-NO 12 views.cpy --grow > out
grep -q 'PAIR PIC X(24)' views.cpy

# Thousands of spare fields, each of which has to keep a byte.
awk 'BEGIN {
  print "       01 R."
  print "       05 CUST-NO PIC X(8)."
  for (i = 0; i < 3000; i++) print "       05 RESERVED PIC X(2)."
}' > spares.cpy
"$PROGRAM" CUST-NO 3008 spares.cpy --spare RESERVED > out
test "$(grep -c 'RESERVED PIC X(1)' spares.cpy)" = 3000

cat > longest.cpy <<END
       01 R.
       05 CUST-NO PIC X(8).
       05 T OCCURS 50000000.
       10 KIND PIC X.
       10 RESERVED PIC X(2).
       05 RESERVED PIC X(849999991).
END
"$PROGRAM" CUST-NO 899999998 longest.cpy --spare RESERVED > out
grep -q 'keeps its 999,999,999 bytes' out
test "$(grep -c 'RESERVED PIC X(1)' longest.cpy)" = 2

# Thousands of comments, half with just a name that many entries share, and half with other words.
awk 'BEGIN {
  print "       05 CUST-NO PIC 9(8)."
  for (i = 0; i < 10000; i++) {
    print "       05 F PIC X(10). *> " (i % 2 ? "F " : "YEARS ") 9 + 10 * i "-" 18 + 10 * i
  }
}' > words.cpy
"$PROGRAM" CUST-NO 12 words.cpy --grow > out
test "$(grep -c 'may not fit the new layout' out)" = 5000
grep -q 'YEARS 99989-99998$' words.cpy
grep -q 'F 100003-100012$' words.cpy
