#!/bin/sh
# Runs the built program, $PROGRAM, on real files. It starts in an empty folder.
set -eu

# The file isn't UTF-8, has CR LF line ends, and is reached through a link.
printf '000100* M\374LLER\r\n000200 01 R.\r\n000300 05 NO PIC 9(4).\r\n000400 05 PIC X(6).' > a.cpy
printf '000100* M\374LLER\r\n000200 01 R.\r\n000300 05 NO PIC 9(6).\r\n000400 05 PIC X(4).' > expected
chmod 640 a.cpy
ln -s a.cpy link.cpy
"$PROGRAM" NO 6 link.cpy > out
cmp expected a.cpy
test -L link.cpy
ls -l a.cpy | grep -q '^-rw-r-----'
grep -qx '1 layout widened' out

"$PROGRAM" --help | grep -q usage
