# Reviews
Bugs 1, 2, 6, 7 and 8 have since been fixed, as has the last case of question 7. The fields in questions 2 and 9 now get a note. README.md lists the bugs that remain.

## 2027-01-07, at 78c5806
Copybooks are shown from column 7 on. The command is `widen CUST-NO 12 c.cpy` unless it says otherwise.

### What was tried
- About 210,000 random layouts with views, tables and `--spare`, of which 85,000 were widened and converted, against a model written for this review. They found bug 1, and no other harm to data.
- About 460,000 copybooks with odd spacing, wrapping, tags and line ends, a third of them readable. They found bug 5.
- By hand: comments, values, spare names, links, pipes, the same file twice, files cut short, odd file names, the largest sizes, and the gaps that README.md and NOTES.md name.

### Bugs, worst first
**1. A conversion spoils the longer of two fields of the name that share bytes.**

     FD F.
     01 A.
        05 CUST-NO PIC X(8).
        05 CHECK-NO PIC 99.
        05 FILLER PIC X(4).
     01 B.
        05 CUST-NO PIC X(10).
        05 FILLER PIC X(4).

Add `--convert old.dat --to new.dat --lines`, where old.dat is `1234567890____` and LF, with `_` for a space.
- Right: a refusal. Rule 11 says that each widened field has its old value, and no record can do that for both. With B before A, the layout is refused.
- Seen: exit 0, and new.dat is `12345678____90`. That's now all of B's CUST-NO, which the widening reports as `widened`, to X(14) and not X(12). With `9(8)` at 3-10 and `9(10)` at 1-10, 1234567890 becomes 12000034567890. README.md says that the first field decides the padding, but not that the other's value is lost.

**2. Comments that aren't offsets are rewritten, with nothing said.**

     01 R.
    * 2004-05-11 CUST-NO WAS WIDENED TO 8 BYTES
        05 CUST-NO PIC 9(8).
        05 GRADE PIC X(4). *> SCHOOL YEARS 9-12 ONLY
        05 FILLER PIC X(4).

- Right: both stay as they are (rule 5), or at least are pointed out. One is history, and the other is about the field's values.
- Seen: exit 0, no note, and they read `WAS WIDENED TO 12 BYTES` and `SCHOOL YEARS 13-16 ONLY`. Likewise, `* 2009-02-03 JB: ADDED 10 BYTES FOR THE EURO PROJECT` above a `FILLER PIC X(10)` becomes `ADDED 6 BYTES`. No backup is kept.

**3. Offsets in hexadecimal go wrong, with nothing said.**

     01 R.
        05 CUST-NO PIC 9(8).
        05 KIND PIC X(4). *> OFFSET 0008
        05 NM PIC X(14). *> OFFSET 000C
        05 CITY PIC X(6). *> OFFSET X'1A'
        05 FILLER PIC X(4).

- Right: `000C`, `0010` and `X'1E'`, or a note on each (rule 6).
- Seen: exit 0 and no note. The first becomes `0012`, which is decimal, and the others stay.

**4. A comment that's moved can be cut in the middle of a character.** The file is UTF-8. Its second line has 72 characters, in 73 bytes.

     01 R.
        05 CUST-NO PIC 9(8). *> Kundennummer, bei der Filiale in Malmö
        05 FILLER PIC X(4).

- Right: the file is still UTF-8, with its `ö`. NOTES.md says that any encoding that extends ASCII will do.
- Seen: exit 0 and no note. The byte X'B6' stays in column 73, and the rest of the comment goes to a new line that ends in X'C3', so the file is no longer valid UTF-8. NOTES.md says that the end of a comment stays behind, but not half of a character.

**5. A panic, if deleting filler leaves one line of more than 80 columns.** The file is just these two lines, with the first padded with spaces to 81 columns.

     05 CUST-NO PIC 9(8).
     05 FILLER PIC X(4).

- Right: it's widened, as it is with 80 columns, or else refused with a reason. One bad file doesn't stop the others.
- Seen: exit 101, with `Panic at src/widening.stet:42 "the new text can be read"`. The file is untouched, and later files aren't tried.

### For the owner to decide
Each was tried, and follows from README.md or NOTES.md. The first six exit with 0 and give no warning.
1. **Should a conversion point out a "harmless" value that it stops matching?** With `88 TRAILER VALUE ALL '9'` on a text view of `9(8)`, the trailer's 99999999 becomes 000099999999. With `88 NO-CUSTOMER VALUE ZEROS` on `X(8)`, 00000000 becomes `00000000____`. Neither condition is true afterwards, and the widening has no note on them.
2. **Should a conversion change data in another view?** If CUST-NO is `X(8)` at 2-9 and a header record has `BANK PIC X(20)` at 2-21, `FIRST NATIONAL BANK` becomes `FIRST NA____TIONAL BANK`. A `9(8)` that redefines a text CUST-NO gets spaces, and is no longer a number.
3. **Should NEW be as private as OLD?** An OLD of mode 600 gave a NEW of mode 644.
4. **Is `COMP-5` in an ASCII file big-endian?** On a PC it isn't, and its 1, X'01000000', becomes X'0000000001000000', which is 4,294,967,296 there.
5. **May these comments go stale or be lost?** A fragment's `*> NAME, COLS 109-118` and a tag such as `P009L004` stay though their field moves. `*> DO NOT USE: MQ BRIDGE WRITES HERE` is deleted with the filler that it's beside. A comment that runs past column 72 can be split over two lines, end first.
6. **Should level-01 records with no FD be taken for views?** If the FD is in the program, one is widened and the others aren't, so they no longer line up.
7. **Should these be refused for lack of room?** With `--grow`, the record would grow instead.
   - `FILLER PIC X(4) VALUE '    '`, `VALUE ALL '0'` and `PIC 9(4) VALUE 0000` aren't spare, though NOTES.md only excludes "a value other than spaces, zeros or the like".
   - Fields of one name don't pool their needs.
   - The open question in NOTES.md, which this shows with `widen NO 2`: `01 R. 05 T OCCURS 2. 10 A PIC X. 10 NO PIC X. 05 FILLER PIC X(4). 01 V REDEFINES R. 05 B PIC X. 05 REST PIC X(7).`
8. **Does any record have over 1,000 fields of the name?** With a filler after each, 500 took 2 s, 1,000 took 12 s and 2,000 took 89 s. An FD with 300 records of 200 fields took 8 s.

## 2027-01-07, a second review, at b20fa14
The program is as it was for the first review, so those bugs stand, and the numbers here go on from them. Copybooks and the command are as above.

### What was tried
- 200,000 random copybooks with level 66, conditions, indexes, group signs, spare fields, continued literals and several entries on a line, of which 56,000 were widened. None panicked. Only pictures and filler changed, a dry run gave the same report, and a second run changed nothing.
- 3,000 conversions of displayed, packed and binary numbers, with decimals and every place for a sign, in ASCII and EBCDIC, against an encoder written for this review. All were right.
- 10,000 offset comments, 3,000 level-66 entries, 200 views, 500 layouts and 3,000 files. The slowest took 2 s.
- By hand: names that look like keywords, comments on tables and groups or from column 73 on, writes that fail, NEW in a linked folder, and converting twice.

### Bugs, worst first
Each exits with 0 and gives no note. The first two need a rare name, which IBM's compiler reserves today.

**6. A field named `SKIP1` or `EJECT` is taken for filler, and is cut or deleted.**

     01 R.
        05 CUST-NO PIC 9(8).
        05 SKIP1 PIC 9(6).
        05 FILLER PIC X(4).

- Right: the file fails, as NOTES.md says of a reserved word for a name, and as it does for `DISPLAY`. Or else the FILLER gives the bytes (rules 2 and 10).
- Seen: `05 SKIP1 PIC 9(2).`, which the report calls FILLER. The real FILLER is untouched. `05 SKIP1 PIC X.` is deleted, apart from the bare word.

**7. A field named `NATIONAL` counts double, so the wrong field grows in another view.**

     01 A.
        05 NATIONAL PIC X(8).
        05 CUST-NO PIC 9(8).
        05 FILLER PIC X(12).
     01 B REDEFINES A.
        05 FILLER PIC X(8).
        05 NO-X PIC X(8).
        05 NM PIC X(8).
        05 FILLER PIC X(4).

- Right: the file fails, as in bug 6. Or else A keeps its 28 bytes and NO-X grows, as they do if the name is `NAT` (rule 3).
- Seen: `A keeps its 36 bytes`, with CUST-NO at 17-24 and not 9-16. NM becomes X(12) and NO-X stays X(8), so NM now overlaps CUST-NO.

**8. A right length is overwritten with a wrong one, if it or its last three digits fit the filler next to it.**

     01 R.
        05 CUST-NO PIC 9(8).
        05 NM PIC X(992).
        05 FILLER PIC X(200).
    * RECORD LENGTH 1,200 BYTES

- Right: the comment stays, since the report itself says `R keeps its 1,200 bytes`.
- Seen: `RECORD LENGTH 1,196 BYTES`. Likewise, `*> TOTAL 1,024 BYTES` beside a last `FILLER PIC X(24)` becomes `1,020`.

It also happens below a group:

     01 R.
        05 CUST-KEY.
           10 BRANCH PIC X(4).
           10 CUST-NO PIC 9(8).
    * KEY LENGTH 12
        05 FILLER PIC X(12).

- Right: `KEY LENGTH 16`, or the note that it fits more than one entry (rule 6).
- Seen: `KEY LENGTH 8`.

**9. A comment that lists a table's repetitions is only refreshed for the first.**

     01 R.
        05 ACCT OCCURS 3.
           10 KIND PIC XX. *> POS 1-2, 15-16, 29-30
           10 CUST-NO PIC 9(8).
           10 CCY PIC X(4). *> POS 11, 25, 39
        05 FILLER PIC X(12).

- Right: `POS 1-2, 19-20, 37-38` and `POS 15, 33, 51`, or a note on each (rule 6). The report says that both fields moved.
- Seen: the first stays as it was, and the second becomes `POS 15, 25, 39`, which fits neither layout.

**10. Offsets in a known form go stale if they begin in column 73.** Here `|` stands for spaces through column 72.

     01 R.
        05 CUST-NO PIC 9(8).
    * THE KIND OF ACCOUNT|POS 9-12
        05 KIND PIC X(4).
        05 NM PIC X(10).|COL 13
        05 CITY PIC X(10).|*> START 23, LEN 10
        05 FILLER PIC X(4).

- Right: `POS 13-16`, `COL 17` and `START 27`, as the program writes when they're comments within column 72, or a note on each (rule 6). README.md only excuses a tag in an unknown form.
- Seen: all three stay. So does a tag `009-012` on a condition's line, while the same tag on its field's line is refreshed.

### For the owner to decide
Each was tried, and none breaks a rule in README.md or NOTES.md. All but the last exit with 0 and give no warning.

9. **Should a conversion change an amount in another view?** This is question 2, but here the result still looks valid.
   - With CUST-NO `9(8)` at 6-13 and a trailer's `TOTAL PIC 9(15)` at 2-16, the total 123456789012345 becomes 1234000056789012345.
   - Zeros count as blank even where another view has text. With `MEMO PIC X(20)` over a CUST-NO `X(8)` and its filler, `LIMIT 250000 EUR` becomes `LIMIT 25_____EUR`, without `--discard`.
10. **Is filler with `VALUE ZERO`, `HIGH-VALUES` or `SPACES` always spare?** Each of these is deleted, though plain filler further on had room:
    - the `FILLER PIC 999 VALUE ZERO` that ends a group AMOUNT, after its thousands
    - the `FILLER PIC X(4) VALUE HIGH-VALUES` that marks a table's end
    - the gaps between a print line's columns, whose numbers then run together
11. **Should a conversion notice these two slips?** Both need a text CUST-NO.
    - If NEW is converted again with the narrow copybook, `12345678____ANNA____` becomes `12345678________ANNA`.
    - If `--lines` is forgotten under `--grow`, 9 lines of 9 bytes pass for 10 records, and get spaces in the wrong places.
12. **Should a number in another view grow past 18 digits?** A key's `9(16)` becomes `9(20)`, which IBM's compiler only takes with `ARITH(EXTEND)`.
13. **Should a run stop if its report can't be written?** With standard output on a full device, both of two copybooks were changed before it said so and exited with 101. Their report can't be made again.
