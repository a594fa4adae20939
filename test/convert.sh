#!/bin/sh
# Converts real files with the built program, $PROGRAM. It starts in an empty folder.
set -eu

# Runs the program, which has to exit with the code that comes first.
exits_with() {
  expected=$1 code=0
  shift
  "$PROGRAM" "$@" > out 2> errors || code=$?
  test "$code" = "$expected"
}

printf '       01 R.\n       05 NO PIC S9(3) COMP-3.\n       05 PIC XX.\n' > a.cpy

# The limits have to allow a new file outside the working folder. The bytes aren't text.
mkdir work away
printf '\022\075\100\301\377\377\377\377' > old
printf '\000\022\075\301\377\377\377\377' > expected
(cd work && exits_with 0 NO 5 ../a.cpy --convert ../old --to ../away/new --ebcdic)
cmp expected away/new
test "$(ls -A away)" = new

# A link counts as a file, even if it leads nowhere.
ln -s nowhere link
exits_with 2 NO 5 a.cpy --convert old --to link --ebcdic
test ! -e nowhere

# A file that appears during the conversion isn't replaced. Writing more than a pipe holds shows
# that the program has begun to read.
mkfifo pipe
timeout 60 sh -c 'exec > pipe; head -c 4000000 /dev/zero; echo mine > away/late' &
exits_with 2 NO 5 a.cpy --convert pipe --to away/late
wait
grep -q 'already exists' errors
test "$(cat away/late)" = mine
test "$(ls -A away | wc -l)" = 2

# Gigabytes, as records and as one line.
printf '       01 R.\n       05 NO PIC 9(8).\n       05 PIC X(92).\n' > b.cpy
truncate -s 5000000000 huge
exits_with 0 NO 12 b.cpy --convert huge --to new --dry-run
grep -qx 'huge: 50,000,000 records would be converted, from 100 to 100 bytes' out
exits_with 1 NO 12 b.cpy --convert huge --to new --lines
grep -qx 'huge: record 1: has 5,000,000,000 bytes, not 100' out

# A record with millions of repetitions.
cat > table.cpy <<END
       01 R.
       05 T OCCURS 2000000.
       10 NO PIC 9(3).
       10 PIC XX.
END
yes '123  ' | head -n 4000000 | tr -d '\n' > table
yes '0123 ' | head -n 4000000 | tr -d '\n' > expected
exits_with 0 NO 4 table.cpy --convert table --to new
cmp expected new

# A view that lies on just the last of them is noticed.
printf '       01 V REDEFINES R.\n       05 PIC X(9999995).\n       05 LAST PIC XXX.\n' >> table.cpy
exits_with 0 NO 4 table.cpy --convert table --to other --grow --dry-run
grep -q '^table.cpy:7: LAST shares bytes' out
sed s/LAST/NO/ table.cpy > clash.cpy
exits_with 1 NO 4 clash.cpy --convert table --to other --grow
grep -q "^clash.cpy: NO can't keep its value" out
test ! -e other
