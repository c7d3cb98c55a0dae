# smallscreen

A pattern shop's machines list its cutting files on cramped screens, which cut long names short, hide some files, and have room for only so many rows. So an operator can easily pick the wrong file. Given each machine's limits, this program finds:
- Different files whose rows look alike.
- Revisions that are cut short, so that `r10` reads as `r1`.
- Jobs that are invisible, and old revisions that show where the new one is hidden.

It ranks those risks, and suggests names that put the distinguishing part first. It can also do the renaming, and take it back. It runs on Linux.

## From a survey to new names, and back
Run these commands from the project's top, in one shell. They build the program, and copy the example's tree so that you can change it freely. `example/machines.json` describes a mill and a router.

    stet release -o out/smallscreen
    demo=$(mktemp -d)
    cp -r example/jobs "$demo/jobs"

**1. Survey the tree.** This changes nothing.

    out/smallscreen survey example/machines.json "$demo/jobs"

It prints the risks, and then the names that it suggests:

    4 risks, worst first

    1. An old revision shows, and a later one is hidden
         pumps/P4471_housing_cope_rev9.nc
         pumps/P4471_housing_cope_rev10.tap
       mill hides the second: its extension isn't listed

    2. Rows look alike, and their contents differ
         pumps/P4471_housing_cope_rev9.nc
         pumps/P4471_housing_drag_rev9.nc
       mill shows each as |P4471_HOUSIN|
       router shows each as |P4471_housing_~.nc|

    3. A job is invisible
         valves/P5300_wedge_r1.tap
       mill hides it: its extension isn't listed

    4. Rows look alike, but their contents are identical
         valves/P5120_bonnet_r2.nc
         valves/P5120_bonnet_r2_copy.nc
       mill shows each as |P5120_BONNET|

    Suggested names

    pumps/
      P4471_housing_cope_rev9.nc -> cope_rev9_P4471_housing.nc
      P4471_housing_drag_rev9.nc -> drag_rev9_P4471_housing.nc

    valves/
      P5120_bonnet_r2.nc -> P5120_r2_bonnet.nc
      P5120_bonnet_r2_copy.nc -> P5120_copy_r2_bonnet.nc

To see each folder as the mill's operator does, with the reason for each file that's hidden, run `show`. Without `--machine`, it shows every machine.

    out/smallscreen show example/machines.json "$demo/jobs" --machine mill

**2. Read a dry run.** It prints what `apply` would do, and writes nothing. Always read it first, since a new name can mislead, as [Limits](#limits) explains.

    out/smallscreen apply example/machines.json "$demo/jobs" "$demo/names.journal" --dry-run

It prints each change by its old path:

    pumps/
      P4471_housing_cope_rev9.nc -> cope_rev9_P4471_housing.nc
      P4471_housing_drag_rev9.nc -> drag_rev9_P4471_housing.nc

    valves/
      P5120_bonnet_r2.nc -> P5120_r2_bonnet.nc
      P5120_bonnet_r2_copy.nc -> P5120_copy_r2_bonnet.nc

    Would rename 4

**3. Apply the names.** The changes are first recorded in the journal, which must be a new file outside the tree. Files and existing subfolders keep their modification times, so run this as the folders' owner.

    out/smallscreen apply example/machines.json "$demo/jobs" "$demo/names.journal"

It prints the same list, and ends with `Renamed 4`. Another survey now finds only the two `.tap` files that the mill hides, which no name can mend.

**What's inside a setup sheet isn't updated, and nor are programs that call a file by name.** Mend those yourself, from the list that `apply` prints.

**4. Undo it,** if you want the old names back. This prints `Restored 4`.

    out/smallscreen undo "$demo/jobs" "$demo/names.journal"

Every command ends with one of these codes:

| Exit code | Meaning |
|-|-|
| 0 | All is well, or all was done |
| 1 | `survey` found risks. Or something was left, unsplit or not restored, or no name was found |
| 2 | Bad input, such as an unusable journal. Nothing was changed |
| 3 | Part of the tree couldn't be read, and then `apply` changes nothing. Or a change failed, and `undo` will put things back. Or the output was lost |

## Describing the machines
The JSON file lists `cutting_extensions`, which say what a cutting file is, and `machines`. It may list `sheet_extensions` too, such as `["pdf", "txt"]`, but no extension can be in both lists. Write extensions without a dot, and `""` for files that have none. A machine needs only `name` and `columns`.

| Field | Meaning | Default |
|-|-|-|
| `name` | What the report calls it | |
| `columns` | How much of a name fits in a row | |
| `cut_mark` | What ends a name that was cut, such as `"~"` | nothing |
| `extension_style` | The extension is `"cut"` with the rest, `"kept"` at the row's end, or `"dropped"` | `"cut"` |
| `upper_case` | It draws only capitals | `false` |
| `ascii_only` | It draws other characters as `?` | `false` |
| `extensions` | The only extensions that it lists | all |
| `hide` | Files and folders that it leaves out, with `*` and `?`, such as `[".*"]` | none |
| `max_name_length` | It leaves out names with more characters | no limit |
| `max_file_bytes` | It leaves out larger files | no limit |
| `max_rows` | How many rows it lists in a folder, counting subfolders | no limit |
| `order` | `"name"`, `"natural"` (9 before 10), `"newest"`, `"oldest"`, or `"disk"` (as stored, so survey the stick itself) | `"name"` |
| `folders_first` | Folders come before files | `true` |

## More about `apply` and `undo`
### What `apply` leaves
`apply` gives files and folders the names that `survey` suggests. With nothing to rename, it writes no journal. It leaves these as they are, and says so:
- **It leaves a symbolic link,** and anything that a link in the tree leads to or through. A link that's broken or leads outside the tree can't be surveyed, so it stops `apply` before any change.
- **It leaves a folder whose changes would hide a cutting file** that a machine shows, since new names sort differently. Where the order can't be foreseen, as with `"disk"`, any overfull listing counts.
- **It never brings an outdated file onto a machine that hides it.** A file is outdated there if its job has a later revision in the same folder, and no file of the latest one would show after the changes. One that already shows is renamed like any other.
  - If the file's own name is too long for that machine, it keeps that name, and gets the line `NAME: left, since mill would show this old revision`.
  - If a folder's changes would still bring it out, or would let a second run do so, none of them is made. The folder's line is `Left as it is, since mill would show PATH, an old revision.`

### Splitting a folder
In a folder of several patterns, the pattern number has to come first, which leaves little room for the rest. The survey may then advise a folder for each pattern, and `apply --split` makes them. Each cutting file with its own pattern number moves to a new subfolder for that number, and gets the name that the survey would suggest there. An outdated file that keeps its name still moves.

A folder isn't split if a subfolder's name is taken or would look like another folder's, or if the split would hide a file, move what a link needs, or bring out an outdated file. It's then treated as without `--split`, and ends with `Couldn't be split.` For an outdated file, that line names the machine and the file.

### Setup sheets
A sheet is a file with one of the `sheet_extensions`, whose name before the extension is exactly that of a cutting file in the same folder. When that file is renamed or moved, the sheet gets the same name and folder, and keeps its own extension. Its change is printed, counted and undone like any other.

A sheet that can't follow keeps its name and place, and gets the line `NAME: left, since it can't follow its cutting file`. That happens if two cutting files share it and part ways, if it's a link or a link leads to it, if its new name is taken or too long for the disk, or if its row would push a cutting file off a screen or bring an outdated one on.

**A machine that lists sheets may draw one just like its cutting file.** The sheet would follow any new name, so neither is renamed for that. `survey` reports the two as look-alikes, and after the last risk prints `Have router leave sheets out, since they follow any new name.` Once you have, say so in that machine's `extensions` or `hide`. Listing `sheet_extensions` makes no other difference to the survey, or to what cutting files get.

### Undoing
`undo` puts back each name, keeping any edits since, and removes the new folders if they're empty. It lists what's gone, or whose old name is now taken, and goes on with the rest. It can be repeated, and works after either command was killed.

## How names are read
The program knows a file only by its path, in which it looks for these parts:
- **The pattern number** is usually the word with the longest number, as in `P4471` or `HX-4471-02`.
- **The revision** is written as `r10`, `v10`, `ver10`, `version10`, `rev10`, `revision10`, `revB` or `revAB`, in any case.
- **A date** is written as `2026-11-02`, `2.11.2026` or `20261102`. If it follows the name's pattern number, it may end with a 24-hour time, written `1030`, `103055`, `10-30` or `10-30-55`.
- **The words** are all the rest, such as `cope` or `housing`.

Files with the same pattern number and words are revisions of one job. A hidden file is called a spare if the same or a later revision of its job shows nearby.

If no difference fits on a screen, a suggested name starts with a tag, such as the `N` of `N_4040_r2_cope.nc`. A shop's own letters look just the same, so names with different tags are different jobs.

[NOTES.md](NOTES.md) has the fine points of how names are read, ranked and suggested.

## Limits
**A new name can still mislead.**
- A label that follows its number isn't kept with it. `4471_housing_6_ball_10_depth_r1.nc` is read as `housing_6`, `ball_10` and `depth`, and may lose `depth`. The same goes for a unit that's read as a word, as in `6_mm` or `100inch`, and for all but the last word of a longer label. A number that has no word before it may end up behind one.
- In a name with no other pattern number, a bare number, or one of three or more digits, is taken for it, even in a pattern's folder. So `housing_stock_-5_r1.nc` can become `5_r1_housing_stock.nc`, and `ball_6` can be parted.
- A sign or point that isn't after `_` or a space is no part of its number. So `stock-0.5` is the same job as `stock_0.5`, and may get `0.5` in front. A name that starts with `-0.5` can lose its sign.
- The order of words is protected only from shortening, and only if nothing else differs. `no_core_with_riser_r1` beside `with_core_no_riser_r2` may lose words. Words that another file lacks still move to the front, which can part `no` from `core`.
- **Shortening drops any word that all of a pattern's files in the folder have,** even `OBSOLETE`. So a cope and a drag in two folders can get one name, and then the hidden one passes for a spare.
- A row may end partway through a size, as `stock_-0.` does. Only revisions are checked for that.

**An old revision can be missed, by `survey` and by `apply`.** Each of these can conceal one:
- Some revisions aren't read, such as `4471B`, `iss10`, `rev_III`, `REVIII` or `鋳型r10`. Nor is `r1000` where it's taken for the pattern number.
- Something else can pass for the revision, such as the cutter's radius in `r9_R5`, or a date after `rev`. So can `rev` with any two letters, as in `REVEL` or `rev_no_9`, which is trusted above `r9`.
- Something else can pass for the pattern number, such as the program or order number in `O1001_4471`, or the year's folder in `4471/2026/cope_r9.nc`.
- Some dates aren't read, such as `2026_11_02`, `P20260301` or `v20260301`. Nor is `HX-20260301` in a name with no other pattern number.
- Some times aren't read, such as `10.30`, or any time in a name with no pattern number before its date. `4471-02-11-2026-10-30` is read as `4471-02-11` and a date, so write `4471_02-11-2026-10-30` instead.
- Case can make two jobs of one, as with `CoreBox` and `COREBOX`. `--split` may likewise part `HX-1044710` from `hx-1044710`.
- Tags can make two jobs of one, if the old revision is in another folder or has no pattern number.
- A later name may have other words. If `cope/4471_r9.nc` and `drag/4471_r10.nc` show, a hidden `cope/new/4471_fixed_r10.tap` is only an invisible job.
- **`apply` doesn't look for a later revision in another folder,** or at a later date with the same revision.
- Only `apply` allows for a later name that has lost words. So once it has shortened one, `survey` may say only that the old revision "may be older", or that a job is invisible.
- A second `apply` is sure to respect only what the first held back. An old revision that stayed hidden anyway may have lost a word that the later one keeps, and then be brought out.

**`apply` may hold back a current file,** since it can't tell a shortened name from another job's. A hidden `4471_r10.tap` holds back every earlier revision of pattern 4471 in its folder, and `RH_4471_r10.tap` holds back `LH_4471_r9.nc`. Rename such a file by hand.

**A hidden file may wrongly be called a spare,** since contents aren't compared. That happens if only the order of the words differs, as in `side_1_op_2` and `side_2_op_1`, or only some folders' numbers, as with `4471A/` and `4471B/`. A Mac's `._` file also counts as the job that it's named after.

**Other files can be affected.**
- **`apply` renames inside hidden folders,** such as `.git/`, `.snapshot/` and a trash folder. With `""` among the cutting extensions, that can break a Git repository, until `undo` mends it.
- A link from outside the tree isn't seen, so it may be broken. A folder that's reached only through a link is renamed with no regard for `max_rows`.
- `undo` puts a sheet back even if a new file has taken its cutting file's old name, and breaks any link that was made since `apply`. It mentions neither.

**An interruption can leave traces.** A kill can leave one folder with a new modification time, or a hidden, unfinished journal beside where the real one would be. On NFS, or if the power fails during a split or its undoing, a file may be left with both of its names. `undo` never deletes a file, so it lists the new name for you to remove.

**A survey that finds no cutting file says "No risks found",** as with a stick that isn't mounted, or a misspelled extension. A `hide` pattern with a slash is accepted, and hides nothing.

## What's proved, and what's tested
A rule that's proved holds for every tree and every machine. One that's tested has held in the cases that were tried. In short:
- **It's proved** that the survey reports every cutting file that a machine hides, or lists with a row like another's, and ranks look-alikes that differ above identical ones. Revision ten counts as later than nine.
- **It's proved** that a suggested name keeps the pattern number and the revision, and looks like no other old or suggested name in its folder on any machine.
- **It's proved** that `survey`, `show` and a dry run change nothing, and that `apply` saves its journal before it renames anything.
- **It's only tested** that the disk is read correctly, that the right word is taken for the pattern number, and that the right files are taken for one job. It's also only tested that the reports are printed correctly, that the disk ends up as `apply` planned, and that `undo` restores every name.
- **Nothing proves that a new name means what the old one did,** or that two files are still one job, or still two, after `apply`.

The rest of this section has the details. The proofs start from the machines, the tree and its files' digests as they were read and handed on, and end at the ranked risks, the suggested names and the planned changes. They go by names as the program reads them, and how a name is parted into words, numbers, dates and times is only tested. Nothing is proved about a run that panics or never ends.

### The risks
These rules are proved:
- Each folder has a screen, which lists or hides every entry. It keeps within `max_rows`, and lists nothing that the machine filters out. A hidden folder's screen lists nothing. The filters themselves, the order of the rows, and that each folder is read before those inside it are only tested.
- Each cutting file that a screen hides gets a risk, which names the file, the machine and the reason.
- Of two revision numbers, the greater counts as later.
- A hidden file is compared with its job's listed files: those in its own folder, or failing those the near ones, or failing those the rest. A file is near if its folders have no word that the hidden one's path lacks.
  - If there are some, and its revision number is above all of theirs, the risk is an old revision.
  - If one of theirs is above its own, it's a spare, or an invisible job if none of them is near. If they're all in other folders, and its own folders' names have a revision, the risk may instead be that one of them "may be older".
  - All other verdicts are only tested, such as those for lettered revisions, minor parts, equal numbers, dates, paths with several revisions, and files that share only a pattern number. So is which listed file the risk names.
- A hidden file is never called a spare of one that isn't near.
- Comparing a hidden file again without tags can only turn an invisible job into a revision that may be older. When it does so is only tested.
- If a listed cutting file, or a folder that leads to one, is drawn like other rows on its screen, a risk names all of those rows. Nothing else is reported as a look-alike.
- Look-alikes "differ" exactly when two of them are known to, by their files' sizes, SHA-256 digests or, below a folder, names. Otherwise they're "identical" exactly when every file was read. Finding the files below a folder, and reading all that are needed, are only tested.
- If the row of a listed cutting file, or of a folder that leads to one, is found to cut its revision short, it gets a risk, for that or as a look-alike.
- All the kinds of risk are ranked in order. The order within a kind is only tested.
- The exit code isn't 0 if the survey found a risk, or if part of the tree couldn't be listed.

### The suggested names
A name that `survey` suggests is proved to keep these rules. Each candidate is checked as the program runs, against every described machine and every entry of its folder.
- It has no slash, and is never empty or only dots. It starts with `-` or `.` only if the old name does.
- It keeps the pattern number, the revision and the extension. It also keeps `rev`, `revision`, `ver` or `version`, the word after it, and any other word that starts with `rev`, though finding those words is only tested.
- It has each run of digits that the old name has, whole.
- It has each number among the old name's words exactly as it was written, with the word before it. Finding a number's sign, point and label is only tested, and so is that a copy at the front has all of a number or none of it.
- A file's name keeps every word that another cutting file of its pattern in the same folder lacks. It keeps them all if another differs from it only in their order. Nothing is proved of its other words.
- On every machine, its row differs from that of every other old or suggested name in the folder. A sheet's new name isn't among those.
- No machine that could list it is found to cut its revision short. That goes for a copy of the revision at the front too, as in `10_4471_rev10.nc`. Finding such a copy, and never copying only part of a revision, are only tested.
- In a folder of several patterns, a row that showed the whole pattern number still does, on each machine that could list the new name. The patterns that count are those of its cutting files, and of its subfolders that lead to one. Which numbers are different patterns, as `4471-01` and `4471-02` are, is only tested.

That the search finds a name, the order of its parts, and the advice to split a folder are only tested.

### The changes
The plan is the list of changes for one run of `apply`, with its sheets included. These rules are proved:
- `apply` changes nothing in the tree if part of it couldn't be listed.
- No change is planned for anything that a link needs. Finding what links need is only tested.
- In a folder that changes, each cutting file that a machine lists is still listed under its new name and folder. That's checked as the program runs. That the folders above it still show is only tested.
- The plan has passed a check for outdated files on every machine, which is made as the program runs. Only one step of that check is proved: a row with a numbered revision counts as outdated if a job in that folder has a greater number and no word that the row lacks, and no row has that job's greatest. The rest is only tested, such as gathering the folder's revisions, recognizing tags and copies in front, and finding what comes newly onto a screen. That a second `apply` leaves what the first held back is only tested too.
- Each sheet gets its cutting file's folder and name, with its own extension, or else stays and is marked as left. Matching the extensions, and that a sheet's new name is free, are only tested.
- Placing the sheets changes nothing that's planned for a cutting file, or for a folder that leads to one. Leaving a file's own sheets out of its look-alikes, and the advice about them, are only tested. If placing them ever failed to keep the two rules about screens, the program would stop before any change.

A plan that left everything as it is would meet those rules. So it's only tested that the plan covers every file, gives the suggested names, and leaves only what it should. So are which files a split moves, and foreseeing the rows and their order.

### Reading a name, and drawing its row
The rules above rest on these, which are proved too:
- A file's extension starts at its last dot, unless that starts the name.
- A revision has the digits and letters that the name has there, and its number is read to the last digit.
- A word such as `r10` or `rev10` is passed over only for another revision that's trusted at least as much, as `rev3` is above `R5`. The exception is a name whose most trusted one may be a pattern number, being one letter and a number of 100 or more. Even then, the name has a revision unless all of them are like that. Finding other forms, such as `Rev. 10` or `revB`, is only tested.

These are proved only if the name and the machine's cut mark are printable ASCII, and are tested for other names:
- The row is as much of the name's start as fits, then the mark if it was cut, and any extension that's kept.
- A revision is found to be cut short exactly when that start ends partway through it, or through another word that may be one. A cut between two digits of a word such as `r10` or `rev10` always counts, unless it's one letter and more than three digits.
- A pattern number is found to show if it's within that start, and never unless all of it is in the row.

### The tests
- The risks and the suggested names are checked against a plain model, on generated trees with many forms of name and every setting of a machine. The model reads names and draws rows by itself.
- Each form of date and time is tried, to see that it conceals no old revision. Generated sizes have to keep their signs, points and labels in every new name.
- `apply` and `undo` run on generated trees. Every cutting file that showed has to show afterwards, no file may come onto a screen without the latest of its job, and every name and time has to come back. A second run may not bring out alone what the first held back, or rename anything after one that did all it should.
- Each sheet has to end up beside its cutting file or be reported. The other lines have to be as they are without sheets, unless a machine draws one like its cutting file.
- `apply` and `undo` also meet simulated kills, power cuts and disk failures, and two runs at once.
- The built program runs on a real disk, with links, pipes, names that aren't UTF-8, folders of 20,000 files, and a job in 10,000 folders.

To run the proofs and the tests, use `stet prove --thorough` and `stet test --thorough --scripts`.

### What the program can't do
The compiler checks that the only changes the code can make are to save a file under a free name, rename to a free name, make a folder, remove an empty one, and set metadata such as a time. So it has no way to overwrite, delete or write to an existing file. The one exception is a disk with neither hard links nor a rename that refuses to replace, where a file that arrives at the very instant of a rename could be replaced. The limits in package.stet, which are enforced at run time too, keep it to the paths that it's given.
