# Notes

## Rules that must always hold
1. A record keeps its exact length unless I permit growth, counting every repetition of a repeated group.
2. No field shrinks but filler and the fields that I name as spare, and no other name changes a field's size or makes it filler. No field that holds data loses a byte or a digit, in any view.
3. Fields that shared bytes still share the same bytes, and fields that didn't still don't.
4. A layout that can't be widened safely, as when another view cuts across the field, stays exactly as it was, and I'm told why.
5. Code stays within columns 8 to 72, and sequence numbers, unrelated lines and tags that aren't offsets stay as they were.
6. Every field that moved is reported, and its offset comments say where it is now, or I'm told to check them. A number in a comment is changed whole or not at all.
7. A rewritten copybook is wholly old or wholly new, and a converted file is whole or absent, even after a crash. A dry run changes nothing, and converting changes no existing file.
8. In a named group that holds no widened field's bytes, all data stays as far from the group's start as it was, apart from a table's later repetitions.
9. A value that was written for the narrower field is never left without a word in the report, apart from the harmless ones below.
10. Every name that a copybook defined is still defined afterwards.
11. In a converted file, each widened field has its old value, or else there is no such file. Every other field that shares no byte with one, apart from filler and those that I name as spare, has its old bytes, at its new place, in every view and repetition.
12. Without `--discard`, a conversion loses no byte that isn't blank.
13. Apart from the widened fields, a conversion changes no named field that holds data without telling me.

README.md lists the known bugs, which break rule 6 for a few kinds of comment.

## Other rules
**The field**
- Every field of the name is widened, in any letter case. If one in a layout can't be, none in that layout is.
- They're widened in the order of the source, each from the filler that's left, and don't pool their needs. So two that need a byte each can't share one byte in a table of 2.
- It has to be plain text or a displayed, packed or binary number. Groups, and edited, mixed, scaled, double-byte and floating-point fields are refused.
- IBM's limits apply: 18 digits for binary, 31 for other numbers, 50 characters for a picture and 999,999,999 bytes for a record.

**Values**
- Values stay as they're written. Each `VALUE` or condition on a widened field, or on an item with exactly its bytes, is pointed out, even if the field gains digits but no bytes. An entry gets one note, by the line where it begins.
- It gets none if all of its values are harmless: words like `ZERO`, `SPACES` and `HIGH-VALUES`, `ALL` with one character, or an unquoted zero. A quoted `' '` or `'0'` isn't harmless.
- Notes on values and on comments come in order of line, with values first on a tie.

**Filler**
- Filler is an unnamed item or `FILLER` with a plain text or unsigned whole-number picture. It counts as data if it has a condition, if its group has nothing else, or if it or a group around it has a value that isn't blank.
- The blank values are `SPACES`, `ZEROS`, `LOW-VALUES`, `HIGH-VALUES` and `NULLS` in any spelling, one quoted space, `0` and `+0`.
- A byte of filler is free if it's after the field and no view has data there, apart from text that holds the field too. If the field repeats, that text has to hold each repetition that the byte would go to: those in its own repetition of any table that they share. It may begin within the table.
- No byte is free under a table of another shape, or under a filler entry that has `INDEXED BY`, though that isn't data. Other filler in an indexed table may be. The bytes past the end of a short view aren't filler.
- No byte is free, in any view, within a named group or a level 66 that has data later on and holds the bytes of no field that's being widened. So a later date keeps its separators, but filler that ends a group or a repetition can be taken. Data here is any of the group's fields but filler, at any depth, leaving out a table's later repetitions.
- The nearest free bytes go first, even with `--grow`, unless only another choice makes the sum come out. Repeated filler gives the same from every repetition, and repeat counts never change. Filler that's used up is deleted, with its lines.

**Spare fields**
- A field that `--spare` names, in any letter case, counts as filler if a `FILLER` written the same way would. It counts as data if its group, or a run that a level 66 renames, has only filler and spare fields.
- It's never deleted. If the usual choice of bytes would use one up, the choice is made again, and each spare field that could lose all its bytes keeps its last, in every repetition and view. Where they overlap, the one that ends first goes first, and its byte may do for the others.
- Each `--spare` takes one word that doesn't begin with a hyphen, and has no comma, semicolon, period, quote, `*` or `?`. It needn't be found, but can't be the widened field's name, even if `OF` picks just one field of that name.

**Views**
- Level-01 records are views of one another only if one redefines another, or they follow an FD or SD in the same copybook. Otherwise each is a layout of its own, which is widened or refused by itself.
- Each level-01 view keeps its own length. A record whose FD states a length never grows.
- In another view, filler or text that holds the field grows with it. So does a number of the same usage on exactly the same bytes, and an unsigned whole displayed number that holds a displayed field.
- The layout is refused if any other field holds it, if a field or a named group below level 01 has just a part of it, if a table's repetitions don't hold it alike, or if a value spells it out among other bytes.

**Offset comments**
- They may be after `*>`, on a comment line above or below the entry, or in columns 73 to 80. There a lone number is a sequence number, and eight letters or digits are always a tag of their own.
- The forms are `POS 9-16`, `POS 9`, `OFFSET 8`, `LEN 8`, `RECORD LENGTH 80`, `8 BYTES`, `009-016`, a comment that's one number, and close variants. `OFFSET` counts from 0 and the rest from 1, unless more of the file's comments fit the other way.
- A comma between a digit and just three more is part of the number. A refreshed number keeps its leading zeros, and has commas only if it had one, so 998 becomes 1002.
- A number is changed only if it was right for the old layout. One that wasn't is pointed out as not matching if the position or length that it would give has changed, unless it's a bare range or follows a word such as `START` or `COL`, and is among other words.
- A comment that would have changed stays, and is pointed out, in any of these cases:
  - It has no room for its new numbers.
  - A number to refresh, or the other end of its range, is joined to more digits by one of `. , / : ' _` or across column 72.
  - It has no label, and fits another entry that it names, which would give it different numbers.
  - It has no label, and has other words, as `SCHOOL YEARS 9-12 ONLY` does. Other numbers count, and so do words in any alphabet or past column 72. `BYTES`, `FILLER` and the names of the file's fields and groups don't, though those of its conditions do.
- A label is `RECORD LENGTH`, or one of `POS`, `POSITION`, `OFFSET`, `OFF`, `DISP`, `START`, `COL`, `BYTE` and close variants before a position.
- A comment that fits two entries equally, such as `LEN 8` between two fields of 8 bytes, is taken for the lower one's, and is pointed out if the choice matters.
- A comment line on filler that's gone is deleted if it surely gave that filler's place and no more. Otherwise it stays, and is pointed out.
- Any other comment stays, but is pointed out if it has an old position or length of an entry that it's next to, or that it names on a line of its own. So is one in a known form that fits any entry that moved. That's a guess, and it leaves out tags.

**The source**
- Fields have the sizes of IBM's mainframe compiler. A layout with `SYNCHRONIZED` or `OCCURS DEPENDING ON` is refused.
- A copybook without a level 01 is one record. Debugging lines count as comments.
- A column is one byte. Any encoding that extends ASCII is read, so an EBCDIC copybook has to be converted first.
- Lines end with LF or CR LF, and keep their ends. A file fails if it has a CR within a line, or is one line of more than 80 columns.
- Code or a `*>` comment that would pass column 72 goes on a new line, with no sequence number or tag. What was past column 72 stays where it was.
- A changed file is replaced, with the same permissions. A symbolic link is followed, but another hard link keeps the old text.
- A file with tabs in its code, a continued word, a reserved word for a name, a usage that isn't IBM's, `COPY` or anything else that isn't a data entry fails, whether or not it has the field.
- The reserved words are just those that begin a clause, usages such as `NATIONAL` and `BINARY`, and `EJECT` and `SKIP1` to `SKIP3`. So an unnamed `05 COMP-3 PIC 9(5)` fails too, and needs `FILLER` or `USAGE` before its usage. The last four are passed over on a line of their own, with or without a period, and between entries.

**Converting data**
- The copybook is judged before OLD and NEW. It has several layouts even if only one of them has the field, and a field that's absent or wide enough already is nothing to widen.
- A record is as long as its longest view. With `--lines`, it keeps its LF or CR LF, if any. A CR before an LF is always the line's end, so a record whose last byte is X'0D' counts as a byte short.
- An empty file converts to an empty file. An empty line, or a part of a record at the end of the file, is a bad record.
- The first 20 bad records are listed, and all are counted, as are those with data discarded. Records and positions count from 1, and a bad number is named by the positions of its own repetition.
- Text gets its spaces on the right, or on the left if it's `JUSTIFIED`. A leading sign stays in the first byte. A field of all spaces, all X'00' or all X'FF' gets more of the same, unless it's binary.
- Any other displayed or packed number that's widened has to be valid, even if it gains digits but no bytes, and whichever view the record uses:
  - In ASCII, signed digits are `{`, A to I, `}` and J to R. In either encoding, a plain digit may stand where the sign goes, and stays plain. A separate sign has to be `+` or `-`, and an unsigned number has only digits.
  - The signs of a packed or EBCDIC number are C, D and F. A field with no `S` has to have F, though a packed one may have C too.
  - A packed number with an even count of digits has to have 0 in its unused first half-byte.
  - A group's `SIGN` clause applies to each signed displayed number in it that has none of its own.
- The bytes that are taken are the first of each free stretch, in every repetition. A blank one is X'00', X'FF', or a space or the digit 0 in the file's encoding, which decides what a space is in packed fields too.
- Widened fields that share bytes have to lie on exactly the same bytes and be padded the same way, or nothing is converted, even with `--discard`. One may lie on just one repetition of another. The first in the source decides what's a valid number.
- Displayed numbers are padded the same way if none has a leading sign, and so are all packed numbers, and fields that gain no bytes. Any others have to be stored alike.
- Unless a record is bad, each other named field that shares a byte with a widened one is pointed out, even if there are no records or no bytes are added. That leaves out groups, level 66 and fields that count as filler. A field of the name that's wide enough already, or that `OF` leaves out, counts as any other field.
- A dry run checks every record, and fails as the real run would if NEW exists or its folder doesn't. A symbolic link at NEW counts as a file, even if it leads nowhere.
- A run that's killed may leave a hidden, unfinished file beside NEW, which the next conversion to that name removes.
