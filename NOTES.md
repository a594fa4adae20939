# Notes

## Open questions
- **What language are the layouts in?** SPEC.md doesn't name one. Nested fields, repeat counts, filler, alternate views and fixed columns describe COBOL copybooks, so that's what is read, with the field sizes of IBM's mainframe compiler.

## Rules that must always hold
1. A record keeps its exact length unless I permit growth, counting every repetition of a repeated group.
2. Only filler shrinks. No field that holds data loses a byte or a digit, in any view.
3. Fields that shared bytes still share the same bytes, and fields that didn't still don't.
4. A layout that can't be widened safely, as when another view cuts across the field, stays exactly as it was, and I'm told why.
5. Code stays within columns 8 to 72, and sequence numbers, tags and unrelated lines stay as they were.
6. Every field that moved is reported, and its offset comments say where it is now.
7. A file is either its old self or wholly rewritten, and a dry run changes nothing.
