# Reviews

## 2027-01-07, at 78c5806
Copybooks are shown from column 7 on. The command is `widen CUST-NO 12 c.cpy` unless it says otherwise.

### What was tried
- About 210,000 random layouts with views, tables and `--spare`, of which 85,000 were widened and converted, against a model written for this review. They found bug 1, and no other harm to data.
- About 460,000 copybooks with odd spacing, wrapping, tags and line ends, a third of them readable. They found bug 5.
- By hand: comments, values, spare names, links, pipes, the same file twice, files cut short, odd file names, the largest sizes, and the gaps that README.md and NOTES.md name.

### Bugs, worst first
**1. A conversion spoils the longer of two fields of the name that share bytes.**

     FD F.
     01 A.
        05 CUST-NO PIC X(8).
        05 CHECK-NO PIC 99.
        05 FILLER PIC X(4).
     01 B.
        05 CUST-NO PIC X(10).
        05 FILLER PIC X(4).

Add `--convert old.dat --to new.dat --lines`, where old.dat is `1234567890____` and LF, with `_` for a space.
- Right: a refusal. Rule 11 says that each widened field has its old value, and no record can do that for both. With B before A, the layout is refused.
- Seen: exit 0, and new.dat is `12345678____90`. That's now all of B's CUST-NO, which the widening reports as `widened`, to X(14) and not X(12). With `9(8)` at 3-10 and `9(10)` at 1-10, 1234567890 becomes 12000034567890. README.md says that the first field decides the padding, but not that the other's value is lost.

**2. Comments that aren't offsets are rewritten, with nothing said.**

     01 R.
    * 2004-05-11 CUST-NO WAS WIDENED TO 8 BYTES
        05 CUST-NO PIC 9(8).
        05 GRADE PIC X(4). *> SCHOOL YEARS 9-12 ONLY
        05 FILLER PIC X(4).

- Right: both stay as they are (rule 5), or at least are pointed out. One is history, and the other is about the field's values.
- Seen: exit 0, no note, and they read `WAS WIDENED TO 12 BYTES` and `SCHOOL YEARS 13-16 ONLY`. Likewise, `* 2009-02-03 JB: ADDED 10 BYTES FOR THE EURO PROJECT` above a `FILLER PIC X(10)` becomes `ADDED 6 BYTES`. No backup is kept.

**3. Offsets in hexadecimal go wrong, with nothing said.**

     01 R.
        05 CUST-NO PIC 9(8).
        05 KIND PIC X(4). *> OFFSET 0008
        05 NM PIC X(14). *> OFFSET 000C
        05 CITY PIC X(6). *> OFFSET X'1A'
        05 FILLER PIC X(4).

- Right: `000C`, `0010` and `X'1E'`, or a note on each (rule 6).
- Seen: exit 0 and no note. The first becomes `0012`, which is decimal, and the others stay.

**4. A comment that's moved can be cut in the middle of a character.** The file is UTF-8. Its second line has 72 characters, in 73 bytes.

     01 R.
        05 CUST-NO PIC 9(8). *> Kundennummer, bei der Filiale in Malmö
        05 FILLER PIC X(4).

- Right: the file is still UTF-8, with its `ö`. NOTES.md says that any encoding that extends ASCII will do.
- Seen: exit 0 and no note. The byte X'B6' stays in column 73, and the rest of the comment goes to a new line that ends in X'C3', so the file is no longer valid UTF-8. NOTES.md says that the end of a comment stays behind, but not half of a character.

**5. A panic, if deleting filler leaves one line of more than 80 columns.** The file is just these two lines, with the first padded with spaces to 81 columns.

     05 CUST-NO PIC 9(8).
     05 FILLER PIC X(4).

- Right: it's widened, as it is with 80 columns, or else refused with a reason. One bad file doesn't stop the others.
- Seen: exit 101, with `Panic at src/widening.stet:42 "the new text can be read"`. The file is untouched, and later files aren't tried.

### For the owner to decide
Each was tried, and follows from README.md or NOTES.md. The first six exit with 0 and give no warning.
1. **Should a conversion point out a "harmless" value that it stops matching?** With `88 TRAILER VALUE ALL '9'` on a text view of `9(8)`, the trailer's 99999999 becomes 000099999999. With `88 NO-CUSTOMER VALUE ZEROS` on `X(8)`, 00000000 becomes `00000000____`. Neither condition is true afterwards, and the widening has no note on them.
2. **Should a conversion change data in another view?** If CUST-NO is `X(8)` at 2-9 and a header record has `BANK PIC X(20)` at 2-21, `FIRST NATIONAL BANK` becomes `FIRST NA____TIONAL BANK`. A `9(8)` that redefines a text CUST-NO gets spaces, and is no longer a number.
3. **Should NEW be as private as OLD?** An OLD of mode 600 gave a NEW of mode 644.
4. **Is `COMP-5` in an ASCII file big-endian?** On a PC it isn't, and its 1, X'01000000', becomes X'0000000001000000', which is 4,294,967,296 there.
5. **May these comments go stale or be lost?** A fragment's `*> NAME, COLS 109-118` and a tag such as `P009L004` stay though their field moves. `*> DO NOT USE: MQ BRIDGE WRITES HERE` is deleted with the filler that it's beside. A comment that runs past column 72 can be split over two lines, end first.
6. **Should level-01 records with no FD be taken for views?** If the FD is in the program, one is widened and the others aren't, so they no longer line up.
7. **Should these be refused for lack of room?** With `--grow`, the record would grow instead.
   - `FILLER PIC X(4) VALUE '    '`, `VALUE ALL '0'` and `PIC 9(4) VALUE 0000` aren't spare, though NOTES.md only excludes "a value other than spaces, zeros or the like".
   - Fields of one name don't pool their needs.
   - The open question in NOTES.md, which this shows with `widen NO 2`: `01 R. 05 T OCCURS 2. 10 A PIC X. 10 NO PIC X. 05 FILLER PIC X(4). 01 V REDEFINES R. 05 B PIC X. 05 REST PIC X(7).`
8. **Does any record have over 1,000 fields of the name?** With a filler after each, 500 took 2 s, 1,000 took 12 s and 2,000 took 89 s. An FD with 300 records of 200 fields took 8 s.
