# Notes

## Open questions
- Is indentation a difference? The spec excuses only attribute order and prefixes. It's ignored
  here, since a tool that reorders an export usually indents it again.
- Is a prefix inside a value a "namespace prefix"? Only a schema can say, so just `xsi:type` is
  read as a name. Every other value is compared as it's written.
- "A field that repeats among siblings" is read both ways: two siblings have the same value in it,
  or one sibling has that child twice. Either rules it out, in either document.

## Rules that must always hold
1. Replaying the changes on the first document gives a tree equal to the second.
2. Attribute order and namespace prefixes never count as differences.
3. A field that repeats among siblings is never chosen as their key.
4. A record that only changed its place is reported as a move, and not as a removal and an addition.
5. Documents that differ are never called the same, and a wrong change list never passes the check.
6. My exports are never overwritten, and a document can't make the command read any other file.
