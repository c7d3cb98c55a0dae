# smallscreen

Shows a pattern shop's cutting files as each machine's cramped file picker would. It finds rows that look alike, revisions that are cut short so that `r10` reads as `r1` or `r2b` as `r2`, jobs that are invisible, and old revisions that show where the new one is hidden. It ranks those risks, and suggests names that put the distinguishing part first. In a folder of several patterns, that's the pattern number. It only reads, so the renaming is up to you.

Build it with `stet release -o out/smallscreen`. Then:

    out/smallscreen survey example/machines.json example/jobs
    out/smallscreen show example/machines.json example/jobs --machine mill

`survey` prints:

    4 risks, worst first

    1. An old revision shows, and a later one is hidden
         pumps/P4471_housing_cope_rev9.nc
         pumps/P4471_housing_cope_rev10.tap
       mill hides the second: its extension isn't listed

    2. Rows look alike, and their contents differ
         pumps/P4471_housing_cope_rev9.nc
         pumps/P4471_housing_drag_rev9.nc
       mill shows each as |P4471_HOUSIN|
       router shows each as |P4471_housing_~.nc|

    3. A job is invisible
         valves/P5300_wedge_r1.tap
       mill hides it: its extension isn't listed

    4. Rows look alike, but their contents are identical
         valves/P5120_bonnet_r2.nc
         valves/P5120_bonnet_r2_copy.nc
       mill shows each as |P5120_BONNET|

    Suggested names

    pumps/
      P4471_housing_cope_rev9.nc -> cope_rev9_P4471_housing.nc
      P4471_housing_drag_rev9.nc -> drag_rev9_P4471_housing.nc

    valves/
      P5120_bonnet_r2.nc -> P5120_r2_bonnet.nc
      P5120_bonnet_r2_copy.nc -> P5120_copy_r2_bonnet.nc

`show` prints each folder's rows beside the names that they stand for, and what's hidden:

    pumps/
      |P4471_HOUSIN|  P4471_housing_cope_rev9.nc
      |P4471_HOUSIN|  P4471_housing_drag_rev9.nc
      hidden: P4471_housing_cope_rev10.tap (its extension isn't listed)

The exit code is 0 if all is well, 1 if `survey` found risks, 2 for bad input, and 3 if part of the tree couldn't be read or the output was lost.

## Describing the machines
The JSON file lists `cutting_extensions`, which say what a cutting file is, and `machines`. Write extensions without a dot, and `""` for files that have none. A machine needs only `name` and `columns`.

| Field | Meaning | Default |
|-|-|-|
| `name` | What the report calls it | |
| `columns` | How much of a name fits in a row | |
| `cut_mark` | What ends a name that was cut, such as `"~"` | nothing |
| `extension_style` | The extension is `"cut"` with the rest, `"kept"` at the row's end, or `"dropped"` | `"cut"` |
| `upper_case` | It draws only capitals | `false` |
| `ascii_only` | It draws other characters as `?` | `false` |
| `extensions` | The only extensions that it lists | all |
| `hide` | Files and folders that it leaves out, with `*` and `?`, such as `[".*"]` | none |
| `max_name_length` | It leaves out names with more characters | no limit |
| `max_file_bytes` | It leaves out larger files | no limit |
| `max_rows` | How many rows it lists in a folder, counting subfolders | no limit |
| `order` | `"name"`, `"natural"` (9 before 10), `"newest"`, `"oldest"`, or `"disk"` (as stored, so survey the stick itself) | `"name"` |
| `folders_first` | Folders come before files | `true` |

## How names are read
A revision is written as `r10`, `v10`, `ver10`, `version10`, `rev10`, `revision10` or `revB`. Other forms, such as `4471B` or `iss10`, aren't read as revisions. A date is written as `2026-11-02`, `2.11.2026` or `20261102`, and plays no part in whether files are one job. `02.11.2026` may not be the same day as `2026-11-02`, so that pair leaves a doubt.

`P20260301` and `v20260301` aren't read as dates, and nor is `HX-20260301` in a name with no other pattern number. Neither are dates in other forms, such as `2026_11_02`. So a date that's written in any of those ways can conceal an old revision.

NOTES.md says in full how pattern numbers, revisions and dates are read, how risks are ranked, and how names are suggested.

## What's proved, and what's tested
Proved, for every input:
- Look-alikes with different contents rank above look-alikes with identical contents, and ranking loses no risk. Finding the look-alikes is only tested.
- The comparison says "identical" only if every row was read and their SHA-256 digests match. An unreadable row never hides a difference between two others. Reading the files is only tested.
- Of two numbered revisions, the greater number is the later, however many digits they have. Finding the revision in a name is only tested.
- Filling a screen lists or hides every entry, and keeps within `max_rows`. Each cutting file that a screen hides gets a risk. Which entries are hidden, which kind of risk they get, and gathering the screens' risks are only tested.
- Each listed cutting file, or folder that leads to one, whose revision is found to be cut short gets a risk, unless it's among the screen's look-alikes. Finding which digits and letters a row shows, and what the risk says, are only tested.
- A suggested name keeps the pattern number, revision and extension, as the program reads them. A file's name also keeps every word that another cutting file of its pattern in its folder lacks. No machine that could list the name is found to cut its revision short. On every described machine, its row differs from that of every other name in the folder, old or suggested. These hold because each candidate is checked as the program runs. That the search finds a name, the order of its parts, and how a row is drawn, are only tested.
- A folder counts as mixed just if its cutting files, and its subfolders that lead to one, have more than one pattern number, as the program reads them. There, no suggested name is found to take any of its pattern number off a row that had room for it all, on a machine that could list the name. That too is checked for each candidate as the program runs. Finding where the number ends and whether a row shows it, that it comes first, and the advice to split the folder are only tested.

That the dates which are read never conceal an old revision is only tested, with each form at each place in a name.

The tests also compare the survey with a plain model on generated folders, check the printed reports, and run the built program on links, pipes, names that aren't UTF-8 and a folder of 20,000 look-alikes.

The limits in package.stet, which are enforced at run time too, let it read only the two paths that it's given, and write no file.
