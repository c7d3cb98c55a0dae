# Notes

## Rules that must always hold
1. Look-alike rows with different contents always rank above look-alikes with identical contents.
2. Files are never called identical unless all of them were read, and match.
3. Revision ten is later than revision nine, and so on for any two numbers.
4. No cutting file is missing from a machine's screen without the survey saying so.
5. No row shows only some of a revision's digits and letters without the survey reporting that row, and no suggested name does so on a machine that could list it.
6. Adding dates to names never conceals that an old revision shows in place of a hidden later one, and nor does adding a time to a date that follows the pattern number. That goes for the forms that are read as dates and times.
7. A hidden file is never called a spare of one whose folders have a word that its own path lacks.
8. Leaving out names' tags never makes a hidden file a spare, or lowers any risk.
9. A suggested name keeps the pattern number, the revision, and every word that tells its file from another of its pattern in its folder.
10. A suggested name keeps each number whole, with its sign, its point and the word before it. The exception is a size that's read as the pattern number, which is one, and so takes no sign and joins nothing.
11. A suggested name looks like no other name in its folder, old or suggested, on any described machine. That includes the old name of the file's own sheet, since the sheet may be left.
12. In a folder of several patterns, no suggested name takes any of a pattern number off a screen that showed it whole.
13. `survey`, `show` and a dry run never change anything, and `apply` and `undo` change nothing outside the job tree but the journal.
14. No file is ever overwritten, lost or altered.
15. If nothing else has touched the tree, `undo` restores every name, wherever `apply` or an earlier `undo` was killed.
16. Every cutting file that a machine showed still shows there once `apply` has finished.
17. `apply` never brings an outdated file onto a machine that hid it. Nor does a second `apply` bring out one that the first held back, unless the latest revision shows too.
18. Once `apply` has finished, each sheet is beside its cutting file under a matching name, or the output says that it was left.

## Other rules
These add to what SPEC.md and README.md say.

**Ranking**
- From worst to least: an old revision showing, look-alikes that differ, look-alikes that couldn't be compared, a revision that's cut short, a revision that may be old, an invisible job, identical look-alikes, and a hidden file whose same or later revision shows.
- Within a kind, more machines come first, then more files, then the paths in order.

**Names**
- Of a name's revisions, `rev` and `revision` are trusted most, then `version` and `ver`, then `r`, and then `v`. Of equal marks, the last counts. Only `rev` and `revision` take letters in place of a number. A revision may have a minor part, as in `r2.10`, `r2b` or `revB2`. None is read straight after a character outside ASCII, so `Tür2` has none.
- `r` or `v` with a number of 100 or more is the pattern number if the name has no other, unless that number looks like a date. From 1000 up, a bare number of one or two digits later in the name doesn't count as another, as in `V4471_cope_1`. The next mark is then the revision, as in `R4471_v9`. `r010` is always a revision.
- A name with no revision is older than any name with one. `AA` follows `Z`.
- The pattern number is one that follows `P`, `PN`, `PAT` or `PATTERN`. Failing that, the longest number decides, but a date never counts, and a year or a number with a unit counts last.
- A `-`, `.` or `-.` between `_` or a space and a digit belongs to the number, as does a comma between digits, but not to a pattern number, a revision or a date. Digits beside such a point or comma aren't the pattern number if they're one or two, or have a unit, as in `ball_1,5mm` and `ball_.125in`.
- A date may have hyphens or dots, and is from 1980 to 2099. One such as `2026-11-02` may end with a letter or a time, such as `T1030`. A date counts even if it's joined to another part, as in `4471-2026-11-02`.
- A time is joined to its date by `_`, `-`, `T` or a space, and a folder's pattern number doesn't count as coming before it. A number there that only looks like a time is one. A date has one time at most, and `1030` isn't the same time as `103000`.
- The start of another date isn't a time. Nor is `1200rpm` or `10-30mm`, with one to three letters after its minutes, unless `T` joins it.
- `2.11.2026-10-30` and `02-11-2026-10-30` end with a time. But for rule 6, a year with a real month and day starts a date if the numbers before it mix dots and hyphens, or go on from another number, as in `1.5-2026-10-30` and `4471-01-02-2026-10-30`.
- A date that ends with its year may start with its day or its month, so `02.11.2026` never counts as the same date as `2026-11-02`.
- Eight digits after `P`, `PN` or `PAT` are always a pattern number, and what follows a revision's mark, as in `v20260301`, is always a revision. Where `HX-20260301` isn't a date, it's the pattern number.
- The order of the words, the extension, the folder and any dates play no part in whether files are one job. Words are compared in any case, but case decides where they part, since a capital after a small letter starts a word. So `CoreBox` is two words and `COREBOX` is one, which makes them two jobs.
- If none of its job shows, a hidden file is compared with its pattern's shown files in its own folder, or failing those in the whole tree. If some of them have no word that it lacks, dates aside, only they count. The latest "may be older", unless one that counts is at the same or a later revision.
- If none of its job shows, and it would be an invisible job, it's compared once more with its pattern's shown files in its own folder, without their tags. Here a tag is any one to three ASCII capitals and `_` that start a file's name, after any `.` or `_`. Those that then have the same words count, or failing those, the ones with no word that it lacks, dates aside. Capitals that are part of a pattern number or a revision stay, as in `PN_12` and `REV_B`.
- The revision decides which file of a job is later. If the revisions are the same or both absent, and the dates differ or only one name has one, the file that shows "may be older". So the same revision makes a spare only with the same date.
- A path may have several words that may be revisions, as `4471_r10_R5.nc` and `rev10/cope_v1.nc` have, or one that's read as its pattern number, as `cope_r100.nc` has. If the hidden file would be an invisible job, it's compared with the files that differ from it only in those words. The first that differs decides, and a file that's older by it "may be older". That goes for a spare too, if its folder's path has a revision and none of its job shows in that folder.
- A name with no pattern number or no revision takes its folder's, as in `4471/rev10/cope.nc`. One with no pattern number takes its folder's words too. Any name with no date takes its closest dated folder's.
- A name with its own pattern number, in a folder that has another, belongs to a job of that folder's, so `4471/op100.nc` and `5000/op100.nc` are two jobs. So does the pattern number of any folder further out, as in `4471/setup 1/op100.nc`, unless it's a year or is shorter than the name's own.
- Nearness goes by whole words, in any case. Pattern numbers, revisions, dates and the extension aren't words here, so a file at the top of the tree is near every other. A hidden `backup/pumps/4471_r10.tap` is a spare of `pumps/4471_r10.nc`, but `cope/4471_r10.tap` is no spare of `drag/4471_r10.nc`.
- What would be a spare of a file that isn't near is an invisible job. The files that differ from a hidden one only in possible revisions are looked for in the same order as its job's. Nearness doesn't count among files that share only a pattern number.

**Screens**
- Extensions, `hide` patterns and sorting ignore case.
- A folder never looks like a file. Look-alike folders are identical if the cutting files below them match in names and bytes. If one holds a link to a folder, or anything that can't be examined, it can't be compared.
- A revision is cut short if a row shows some of its digits and letters but not all, counting those of a minor part, and not the mark, such as `r` or `rev`. Every word that may be a revision counts, as both do in `4471_r10_R12`, and as `r100` does where it's read as the pattern number. A lone letter with a number of 1000 or more counts only if it's read as the revision. That's reported for listed cutting files and folders that lead to one, except on a machine where the row is a look-alike.
- Other files take up rows, but are reported only if they look like a cutting file. No name is suggested for them.
- A link is followed while it stays in the tree. A link to a folder takes a row, but what's in it is surveyed only under its real path, and counts as hidden if that path is.
- Pipes, sockets and devices take no row. FAT's hidden attribute isn't read.
- In a report's file names, a backslash, a control or invisible character, or a byte that isn't UTF-8 is written as `\xNN`.

**Suggestions**
- Names are suggested for look-alikes and revisions that are cut short, including those past the last row, and for names that are too long to be listed.
- Suggestions can be followed in any order, or only in part, without a new clash.
- A new name passes a machine's filters, unless that machine hid the old one for something other than its length. Then it stays hidden there.
- For suggestions, a word that starts with a number, signed or not, is one word with the word before it, so `block_6_10` is one. It's kept and compared as it's written, case aside, with a bracket that closes it, as in `ball (6)`. Pattern numbers, revisions and dates join nothing, and a number that has no word before it may gain one.
- A name's distinguishing parts are those that any of its look-alikes lacks, or any cutting file of its pattern in its folder, hidden or not. Names with no pattern number of their own count as one pattern.
- They come first: the pattern number, the words in their old order, the revision, and then any date. The revision goes before the words if rows would otherwise look alike, or a revision be cut short. The shared pattern number, revision and words follow.
- If neither order serves, these may lead instead: the words that a look-alike lacks, the date, a shared pattern number, a shared revision, or a tail, which is a copy of the end of the word that differs. A tail has none of the revision, or else just its digits and letters, whole, as in `10_4471_rev10.nc`. Rule 5 applies to it then.
- A tail has all of a decimal or none of it. It never starts with a number that may have a sign or a leading point, as those of `ball.5in` and `z=-5` may, and `op-10` doesn't.
- A folder is mixed if its cutting files and its subfolders that lead to one, hidden or not, have more than one pattern number in their own names. A link to a folder, or a folder that can't be read or holds anything that can't be examined, is taken to lead to a cutting file.
- Pattern numbers mix a folder if they differ by more than case, separators, leading zeros, or `P`, `PN`, `PAT` or `PATTERN` in front. So `4471-01` and `4471-02` do, as do `HX-4471` and `AB-4471`, or `4471A` and `4471B`. For everything else, each pair is one pattern, which goes by the longest run of digits. Runs of digits are compared one by one, so `4471-01` is `4471.1`, but isn't `447101`.
- In a mixed folder the pattern number is always a distinguishing part, and comes first in every order, even a name's old one. Only a tag, a tail, or both may go before it, after any `.` or `_` that the old name starts with.
- For rule 12, it's enough that a row for the old name had room for the whole pattern number, even if that name was too long to be listed. If no name keeps the rule, the report says that no name was found.
- The names for one pattern in a folder all use one order, though two patterns needn't. It's the first of those that name the most files, with the fewest tags.
- A name whose row already reads that way stays, if renaming its look-alikes is enough.
- To fit, a name loses shared words from its end, but never one that has a digit or is as short as `B` or `LH`. The words that are kept for `rev` and the like may be in any case. A folder also keeps the words that another folder of its pattern lacks.
- Whether two names differ only in the order of their words is judged among a folder's cutting files and the subfolders that lead to one, whatever their extensions, case and separators. Their pattern numbers, revisions and dates have to be the same, but may be anywhere.
- A tag grows by repeating its first letter, if it would otherwise leave the revision cut short. If every order would change how all of a pattern's names are read, they keep their old order behind the tag. If that fails too, the report says that no name was found.
- No name mends a folder that has too many rows, and new names may sort differently, so the report warns of that.
- The tags run on through a folder. In a mixed one, the names that this leaves out, as when two letters would push the pattern number off, start again from `A` for each pattern.
- If any name in a mixed folder gets a tag, or none is found, the folder's suggestions end by saying that a folder for each pattern may allow better names.

**Applying**
- What's inside a folder that a link leads to may still be renamed.
- A link leads only through what its target names. So with `pumps/today.nc -> cope.nc`, `pumps/` may be renamed.
- Pushing a folder off a screen hides the cutting files that showed below it.
- The order can't be foreseen on a machine whose order is `disk`, or in a folder that gains subfolders on one that sorts by time. A listing that's overfull after the changes then counts, unless the machine lists nothing in that folder now.
- In such an overfull listing, any file is taken to come onto the screen, and none to be sure of a row. So it may bring out an old revision, even if the machine lists nothing there now.
- Whether a file is outdated is judged by the old paths. One that can be reached only through a link to its folder counts as hidden, before and after.
- A file is also outdated wherever it would be if it lost some or all of its words, since an earlier run may have shortened the later name. So each such job's latest revision has to show. A word that's repeated counts each time.
- The later name is read both with and without a tag and any tails in front. Here a tag is one to three capitals and `_`, with any repeats of the first, and a tail is any word that ends a later part of the name, or its extension. So `A_r10` and `B_r10` stand in for each other, but `RH_r10` doesn't excuse `LH_r9` while `LH_r10` is hidden.
- Lettered and numbered revisions each have a latest. So `r9` is outdated unless `r10` shows, whether or not `revB` does, and a name with no revision is outdated unless both show.
- A folder is left for the file that it would hide even if only an outdated file's new name would hide it.
- Links and hidden files are looked at first. Then outdated files keep their names, and then folders give up their changes, deepest first. After each step, what remains is checked again, for hidden files too.
- Last, for rule 17, a folder gives up its changes if the new names would no longer show a file that was held back to be outdated.
- What's left stays left, even if a later step would have made it harmless. But a folder that gives up its split starts again from the survey's names.
- If it takes several folders' changes to bring out an old revision, the innermost gives way.
- A subfolder's name is taken if anything in the folder has it, in any case, even a pipe or a file that would move. It mustn't look like another new subfolder, or an existing one's old name, hidden or not.
- In a folder that's split, what doesn't move gets the name that the survey would suggest once split. A file for which no name is found still moves, and gets both lines.
- A folder with no file to move is treated as without `--split`, and doesn't count as unsplit.
- A journal that exists or is inside the tree is refused even in a dry run, or with nothing to rename. Only a run that writes the journal finds out whether it can be written.
- A change fails if a pipe, a socket or a device has the new name, or if a subfolder's modification time can't be set, as when it's another user's. The top folder keeps its time if that's allowed.
- A run that stops at a failed change prints no changes. Runs of `apply` and `undo` on one tree take turns.

**Sheets**
- Another file's sheets count among a file's look-alikes, so a name that looks like one of those doesn't stay.
- By rule 11, a file that's renamed for another reason always gets a new row, if it has a sheet that's drawn like it.
- The survey advises a machine to leave sheets out only if a cutting file and its own sheet both have a row there now, and those look alike.
- Sheets are placed last, so none of them ever stops a cutting file's change, or a split. Nor does a folder's change or split go ahead if it would be harmless only with its sheets following.
- A sheet's new name is too long at more than 255 bytes. It may be taken in any case, even by a pipe or by a sheet that moves away. If two cutting files' sheets want one name, the first in the order of the old names gets it. `X.pdf` and `X.PDF` both follow `X.nc`.
- Of the sheets whose rows would break rule 16 or 17, enough are left, the last by their old names first. None is left for that if all can follow, but otherwise they aren't always the fewest that would do.
- A sheet follows even if a machine then hides the sheet itself.

**Undoing**
- The journal isn't tied to the tree's path, and `undo` only reads it.
- Entries are found by name, so a file that an editor has replaced is still restored. An entry is gone if no file, or for a folder no folder, has either of its names. No link is followed.
- If both names are in use, the entry is already back if the old one has the very file or folder that `apply` saw. Otherwise its old name is taken.
- If both names are the same file, even by a hard link made on purpose, the new one is listed as not restored, and nothing is deleted.
- An entry that isn't restored is listed by its new name, and a folder's ends with a slash. What's inside such a folder is still restored.
- A subfolder that the journal names is removed if it's empty, whoever made it. Folders keep their modification times if that's allowed.
- If a change fails for another reason, `undo` stops with 3, and can be run again.
