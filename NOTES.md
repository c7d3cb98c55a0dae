# Notes

## Open questions
- How does the shop write pattern numbers and revisions? SPEC.md doesn't say, so the program reads the common forms.
- SPEC.md only orders the two kinds of look-alike. An old revision that shows in place of a hidden new one is ranked above both, since nothing on the screen warns the operator.

## Rules that must always hold
1. Look-alike rows with different contents always rank above look-alikes with identical contents.
2. Files are never called identical unless all of them were read, and match.
3. Revision ten is later than revision nine, and so on for any two numbers.
4. No cutting file is missing from a machine's screen without the survey saying so.
5. A suggested name keeps the pattern number and the revision.
6. A suggested name looks like no other name in its folder, old or suggested, on any described machine.
7. The survey never changes the job tree.
