# Notes

## Open questions
None.

## Rules that must always hold
1. A record keeps its exact length unless I permit growth, counting every repetition of a repeated group.
2. No field shrinks but filler and the fields that I name as spare. No field that holds data loses a byte or a digit, in any view.
3. Fields that shared bytes still share the same bytes, and fields that didn't still don't.
4. A layout that can't be widened safely, as when another view cuts across the field, stays exactly as it was, and I'm told why.
5. Code stays within columns 8 to 72, and sequence numbers, unrelated lines and tags that aren't offsets stay as they were.
6. Every field that moved is reported, and its offset comments say where it is now, or I'm told to check them.
7. A file is either its old self or wholly rewritten, and a dry run changes nothing.
8. In a named group that holds no widened field's bytes, all data stays as far from the group's start as it was, apart from a table's later repetitions.
9. A value that was written for the narrower field is never left without a word in the report, apart from the harmless ones that README.md lists.
10. Every name that a copybook defined is still defined afterwards.
11. In a converted file, each widened field has its old value, or else there is no such file. Every other field that shares no byte with one, apart from filler and those that I name as spare, has its old bytes, at its new place, in every view and repetition.
12. Without `--discard`, a conversion loses no byte that isn't blank.
13. A converted file is whole or absent, even after a crash, and converting changes no existing file.
14. Apart from the widened fields, a conversion changes no named field that holds data without telling me.
15. A field's name never changes its size, or makes it filler, unless I name it as spare.
16. A number in a comment is changed whole or not at all.

README.md lists the known bugs, which break rules 6 and 16 for a few kinds of comment.

## Other rules
**The field**
- Every field of the name is widened, in any letter case. If one in a layout can't be, none in that layout is.
- They're widened in the order of the source, each from the filler that's left.
- It has to be plain text or a displayed, packed or binary number. Groups, and edited, mixed, scaled, double-byte and floating-point fields are refused.
- IBM's limits apply: 18 digits for binary, 31 for other numbers, 50 characters for a picture and 999,999,999 bytes for a record.
- Values are pointed out once for each entry, by the line where it begins, even if the field gains digits but no bytes. A quoted `' '` or `'0'` isn't among the harmless ones.
- Notes on values and on comments come in order of line, with values first on a tie.

**Filler**
- Only an unnamed item or `FILLER` with a plain text or unsigned whole-number picture is filler. A name such as `RESERVED` isn't, unless `--spare` gives it, nor are the bytes past the end of a short view.
- Filler isn't spare if it has a condition, if it or a group around it has a value other than spaces, zeros or the like, or if its group has nothing else.
- A filler entry that has `INDEXED BY` isn't spare either, in any view, though it isn't data. Other filler inside an indexed table may be.
- A byte is spare only if it's after the field and no view has data there, apart from text that holds the field too, which the report then lists. If the field repeats, that text has to hold each repetition that the byte would go to: those in its own repetition of any table that they share. It may begin within the table. Filler under a table of another shape isn't taken.
- In the limit on named groups that README.md gives, data is any of the group's own fields but true filler, so it takes in an inner group that has only filler. A field of the name that's wide enough already isn't being widened.
- A level 66 counts as a named group, so `66 OPENED RENAMES YYYY THRU DD` keeps its separators.
- The nearest filler goes first, unless only another choice makes the sum come out. Repeated filler gives the same from every repetition, and repeat counts never change.
- Unnamed filler that's used up is deleted, with its lines.
- With `--grow`, filler is still used first. A record whose FD states a length never grows.
- Each level-01 view keeps its own length.

**Spare fields**
- A field that `--spare` names counts as filler in all of these rules, if a `FILLER` written the same way would. Otherwise it's an ordinary field, and changes nothing.
- So it frees nothing if its group has only filler and spare fields. A `FILLER` beside it there is still spare, as it is without `--spare`.
- Likewise, it frees nothing if a level 66 renames just it, or a run of only filler and spare fields.
- A spare field is never deleted. If the usual choice of bytes would use one up, the choice is made again, and each spare field that could lose all its bytes keeps its last, in every repetition and view. Where they overlap, the one that ends first goes first, and its byte may do for the others.
- If it holds the widened field in another view, the report says so, as for any field with a name.
- A single name is one word that doesn't begin with a hyphen, and has no comma, semicolon, period, quote, `*` or `?`. The widened field's own name is refused even if `OF` picks just one field of that name.

**Views**
- Level-01 records are views of one another only if one redefines another, or they follow an FD or SD in the same copybook. Otherwise each is a layout of its own, which is widened or refused by itself. An FD in the program that copies them can't be seen.
- In another view, filler or text that holds the field grows with it. So does a number of the same usage on exactly the same bytes, and an unsigned whole displayed number that holds a displayed field.
- The layout is refused if any other field holds it, if a field or a named group below level 01 has just a part of it, if a table's repetitions don't hold it alike, or if a value spells it out among other bytes.

**Offset comments**
- They may be after `*>`, on a comment line above or below the entry, or in columns 73 to 80.
- The forms are `POS 9-16`, `POS 9`, `OFFSET 8`, `LEN 8`, `RECORD LENGTH 80`, `8 BYTES`, `009-016`, a comment that's one number, and close variants. Leading zeros are kept. A lone number in columns 73 to 80 is a sequence number.
- A length or a bare range stays if its comment has other words, and is pointed out where it would have changed. README.md gives the exceptions. Other numbers count as words, and so do words in any alphabet or past column 72, but `BYTES` doesn't. The names that don't count are `FILLER` and those of the file's fields and groups, and not its conditions.
- It also stays, and is pointed out, if it fits both its neighbor and another entry that it names, and they'd give it different numbers.
- A comma between a digit and just three more is part of the number. A refreshed number has commas only if it had one, so 998 becomes 1002.
- If a number to refresh is joined to more digits, by one of `. , / : ' _` or across column 72, its whole comment stays, and is pointed out. Eight letters or digits in columns 73 to 80 are always a tag of their own.
- `OFFSET` counts from 0 and the rest from 1, unless more of the file's comments fit the other way.
- A number is changed only if it was right for the old layout. One that wasn't stays, and is pointed out as not matching if the position or length that it would give has changed. That leaves out a bare range or a word such as `START` or `COL` among other words. So a position that never fitted isn't pointed out if its entry doesn't move.
- A comment that fits two entries equally, such as `LEN 8` between two fields of 8 bytes, is taken for the lower one's, unless a rule above has it stay. If the choice matters, it's pointed out, and isn't deleted with filler.
- Any other comment stays, but is pointed out if it has an old position or length of an entry that it's next to, or that it names on a line of its own. So is one in a known form that fits any entry that moved. That's a guess, and it leaves out tags.
- The report also points out a comment that has no room for its new numbers. No note affects the exit code.

**The source**
- The layouts are COBOL copybooks, with the field sizes of IBM's mainframe compiler.
- A column is one byte. Any encoding that extends ASCII is read, and line ends are kept. EBCDIC has to be converted first.
- Lines end with LF or CR LF. A file fails if it has a CR within a line, or is one line of more than 80 columns.
- Code or a `*>` comment that would pass column 72 goes on a new line, with no sequence number or tag. What was past column 72 stays where it was, even the end of a comment.
- A changed file is replaced, with the same permissions. A symbolic link is followed, but another hard link keeps the old text.
- A copybook without a level 01 is one record. Debugging lines count as comments.
- A layout with `SYNCHRONIZED` or `OCCURS DEPENDING ON` is refused.
- A file with tabs in its code, a continued word, a reserved word for a name, a usage that isn't IBM's, `COPY` or anything else that isn't a data entry fails, whether or not it has the field.
- The reserved words are those that begin a clause, usages such as `NATIONAL` and `BINARY`, and `EJECT` and `SKIP1` to `SKIP3`. So an unnamed `05 COMP-3 PIC 9(5)` fails too, and needs `FILLER` or `USAGE` before its usage.
- `EJECT` and `SKIP1` to `SKIP3` are listing statements on a line of their own, with or without a period, and between entries.

**Converting data**
- A number has to be valid even if it gains digits but no bytes. A field of the name that's wide enough already isn't widened, so it isn't checked, and doesn't decide how shared bytes are padded.
- Widened fields that share bytes are compared a repetition at a time, so one may lie on just one repetition of another.
- Displayed numbers are padded the same way if none has a leading sign, and so are all packed numbers, and fields that gain no bytes. Any others have to be stored alike. The first in the source decides what's a valid number.
- A field that shares a byte with a widened one is pointed out whatever the records hold, even if there are none or no bytes are added. That goes for a field of the name that's wide enough already, or that `OF` leaves out.
- The valid signs of a packed or EBCDIC number are C, D and F, and not A, B or E. A field with no `S` has to have F, though a packed one may have C too.
- With `--lines`, a CR before an LF is always the line's end, so a record whose last byte is X'0D' counts as a byte short.
- A signed displayed number may have a plain digit where its sign goes, which stays plain. A separate sign has to be `+` or `-`. An unsigned one has only digits.
- A packed number with an even count of digits has to have 0 in its unused first half-byte, which would otherwise become a digit.
- A group's `SIGN` clause applies to each signed displayed number in it that has none of its own.
- Spaces and the digit 0 are those of the file's encoding, in packed fields too.
- The bytes that are taken are the first ones of each spare stretch, in every repetition.
- An empty file has no records, and converts to an empty file. An empty line, or a part of a record at the end of the file, is a bad record.
- Records and positions count from 1. A bad number is named by the positions of its own repetition.
- A dry run fails as the real one would if NEW exists or its folder doesn't, and prints the same lines for bad records.
- The copybook is judged before OLD and NEW. It has several layouts even if only one of them has the field, and a field that's absent or wide enough already is nothing to widen.
- A symbolic link at NEW counts as a file, even if it leads nowhere. NEW gets the permissions of any new file, and not OLD's.
- A run that's killed may leave a hidden, unfinished file beside NEW, which the next conversion to that name removes.
