# Reviews

## 2027-01-08, at 6ff0d51

**Tried,** on the built program:
- About 16,000 generated shops on a real file system, with sheets, links, splits and up to three machines. In each, the dry run matched the real one, no cutting file that showed was hidden, each sheet followed or was reported, and `undo` restored every name and time, and could be repeated. Nothing panicked.
- 60 kills of `apply`, 11 of them among its changes, with kills of `undo` too. Two runs at once, and `apply` twice in a row.
- Journals that are cut short or lead into the tree, links of several kinds, names that aren't UTF-8, and names with sizes, counts and warnings in them.
- Trees of 10,000 to 20,000 files. Each command took under 6 s, but for about 24 s with a screen of 3 columns.

Not tried: FAT, NFS, power cuts, and running as a user who doesn't own the folders.

### Bugs, worst first
Each starts from a fresh `jobs/`, whose files have different contents, and this `m.json`:

    {"cutting_extensions": ["nc", "tap"], "machines": [
      {"name": "mill", "columns": 12, "extensions": ["nc"], "max_name_length": 32},
      {"name": "router", "columns": 24, "max_name_length": 32}]}

**1. A second `apply` brings out the old revision that the first held back.**
- Input: `4471_pump_housing_cope_rough_r9.nc` and `4471_pump_housing_cope_rough_r10.tap`. Run `apply m.json jobs j1`, and then `apply m.json jobs j2`, with nothing changed in between.
- Right: r9 stays off the mill, which can't list r10. That's rule 18 in NOTES.md, and the first run itself calls r9 an old revision.
- Seen: the first run renames r10 to `r10_4471_pump_housing_cope.tap`, says that r9 is `left, since mill would show this old revision`, and exits with 1. The second renames r9 to `rough_r9_4471_pump_housing.nc`, with no warning, and exits with 0. The mill now shows r9 alone, and `survey` says only that it "may be older".
- With `pump_housing_cope_rough_cut_r9.nc` and `pump_housing_cope_rough_cut_r10.tap` the same happens, and `survey` then says only "A job is invisible".

**2. A new name loses a minus sign or a decimal point, and so gives another size.** Take the router out of `m.json` for this one.
- Input: each pair below, and `apply m.json jobs j1`. `survey` suggests these names too.
- Right: each name keeps its size, or no name is found. The size is all that tells the two files apart (rule 10), and an operator picks the stock or the cutter by it.
- Seen: exit code 0, and then "No risks found".

      4471_housing_stock_-0.5_r1.nc -> 4471_r1_housing_stock_0.5.nc
      4471_housing_stock_0.5_r1.nc -> 0_4471_r1_housing_stock_0.5.nc

      4471_housing_ball_.25in_r1.nc -> 25in_4471_r1_housing_ball.nc
      4471_housing_ball_.5in_r1.nc -> 5in_4471_r1_housing_ball.nc

      4471_housing_ball_1,5mm_r1.nc -> 1_4471_r1_housing_ball_5mm.nc
      4471_housing_ball_2,5mm_r1.nc -> 2_4471_r1_housing_ball_5mm.nc

- Also, with `4471_housing_stock_0.5_r1.nc` showing, `survey` calls a hidden `4471_housing_stock_-0.5_r1.tap` a spare, which is the least of the risks. It's an invisible job.

**3. After one `apply`, `survey` no longer sees an old revision that still shows.** Set the router's `max_name_length` to 30 for this one.
- Input: `pump_housing_cope_rough_r9.nc` and `pump_housing_cope_rough_r10.tap`. Run `survey`, `apply` and `survey`.
- Right: both surveys say that the mill shows r9 and hides r10, since it still does. SPEC.md asks for that, and README.md's list of what can conceal an old revision has nothing that fits these names.
- Seen: the first says "An old revision shows, and a later one is hidden". `apply` gives `r9_pump_housing_cope_rough.nc` and `r10_pump_housing_cope.tap`, and exits with 0. The second says only "A job is invisible", and never mentions r9.
- With a pattern number in the names, the risk usually drops to "may be older". In generated shops it sometimes dropped to an invisible job even then.

**4. `apply` gives a cope and a drag one name, and then the hidden cope passes for a spare of the drag.**
- Input: `4471_pump_housing_rough_drag_r10.nc` and `new/4471_pump_housing_rough_cope_r10.tap`. Run `apply` and `survey`.
- Right: the cope is still an invisible job on the mill, as it was before. Rule 10 protects words only within a folder, so it allows these names, but the survey's answer is false.
- Seen: they become `4471_r10_pump_housing_rough.nc` and `new/4471_r10_pump_housing_rough.tap`, with exit code 0. `survey` then says "A file is hidden, but the same or a later revision shows".

### For the owner to decide
README.md or NOTES.md allows each of these. Each was seen, and could hurt a user.
1. **Shortening drops warnings.** `4471_pump_housing_cope_r9_OBSOLETE_DO_NOT_USE.nc`, which the mill hid, becomes `4471_r9_pump_housing_cope_DO.nc` and shows. The exit code is 0, and `survey` then finds no risks.
2. **A later revision in another folder isn't looked for.** With a hidden `4471_cope_r10.tap` at the top, `apply` shortens the folder of `superseded_programs_do_not_use_ever/4471_cope_r9.nc`, and exits with 0. That creates the worst risk.
3. **A cutter's radius can pass for the revision.** With `4471_pump_housing_cope_rough_r9_R5.nc` and `4471_pump_housing_cope_rough_r10_R5.tap`, and the mill alone, `apply` brings r9 out and exits with 0. `survey` then says only "A job is invisible".
4. **The order of words doesn't count.** A hidden `4471_side_2_op_1_r1.tap` is called a spare of `4471_side_1_op_2_r1.nc`. No spare's contents are compared.
5. **Some old revisions aren't seen.** The survey says only "A job is invisible" for `4471/2026/cope_r9.nc` beside a hidden `4471/2027/cope_r10.tap`, for `iss9` beside `iss10`, and for `cope_r999.nc` beside `cope_r1000.tap`. It says the same once `apply` has put letters in front of names with no pattern number, as in `A_r1_housing_operation10.nc` and `B_r9_housing_operation10.tap`.
6. **A machine that lists sheets never settles.** With 12 columns and no `extensions`, `cope_4471_r1_housing.nc` and its `.pdf` are reported as look-alikes that differ. Each `apply` renames them back and forth, and exits with 0. This is NOTES.md's first open question.
7. **Links aren't always protected.** A link from outside the tree is broken with no warning. And a folder that's reached only through a link, as with `p -> .s` where `.*` is hidden, is renamed with no regard for `max_rows`, so a file can drop off that screen.

## 2027-01-08, at 39b5d8b

The code hasn't changed since the review above, so its bugs aren't repeated here.

**Tried,** on the built program:
- About 90 small shops by hand: names in capitals and mixed case, numbers with labels, dates as revisions, numbered folders, and a Git repository, a trash folder and a snapshot inside the tree.
- 12,000 generated shops with awkward names and every setting of a machine. Nothing panicked, and `undo` restored each one. In 9, `apply` exited with 0 though `survey` still had a name to mend. The five that I read had names that no shop would use, such as `1030V4471r100`.
- About 1,500 runs of `apply --split` and `undo` in which `strace` made system calls fail. No file was lost, no run claimed changes that it hadn't made, and one more `undo` restored every name. A folder's time was lost when the call that failed was a `stat`, or was setting that time.
- A tree 600 folders deep, times from 1901 and 2400, hard links, 2 GB files, a tree reached through a link, input from pipes, and output to a full disk. With 150,000 files, `survey` took 23 s and `apply` 27 s, as built by `stet build`.

Still not tried: FAT, NFS, power cuts, and running as a user who doesn't own the folders.

### Bugs, worst first
Each starts from a fresh `jobs/`, whose files have different contents, and this `m.json`:

    {"cutting_extensions": ["nc", "tap"], "machines": [
      {"name": "mill", "columns": 12, "extensions": ["nc"], "max_name_length": 32}]}

**1. A new name gives a number or a word another's label, and so describes another job.**
- Input: each pair below, and `apply m.json jobs j1`.
- Right: each name still says what its file cuts, or no name is found. Which label a number has is all that it means, and an operator picks the cutter by it (rule 10).
- Seen: exit code 0, and then "No risks found". The program for the 6 mm ball is now named `ball_10`. In the second pair, op 2 shows as `3_4471_r1_ho`, beside op 1 as `1_4471_r1_ho`. In the third, the core and the riser are gone.

      4471_housing_ball_6_depth_10_r1.nc -> 6_4471_r1_housing_ball_10.nc
      4471_housing_ball_10_depth_12_r1.nc -> 12_4471_r1_housing_ball_10.nc

      4471_housing_op_1_tool_2_r1.nc -> 1_4471_r1_housing_op_tool_2.nc
      4471_housing_op_2_tool_3_r1.nc -> 3_4471_r1_housing_op_2_tool.nc

      4471_pump_housing_no_core_with_riser_r1.nc -> no_4471_r1_pump_housing_no.nc
      4471_pump_housing_with_core_no_riser_r1.nc -> with_4471_r1_pump_housing_no.nc

**2. In a name that's all capitals, a revision of two letters is deleted.**
- Input: `4471_PUMP_HOUSING_COPE_ROUGH_REVAB.NC`, and `apply m.json jobs j1`.
- Right: the name keeps its revision, as SPEC.md and rule 5 say. NOTES.md reads `rev` with letters as a revision, and has `AA` follow `Z`. `REVB`, `revAB` and `REV_AB` are all kept. A test rules out `REVEL` on purpose, but no document gives that limit.
- Seen: it becomes `4471_PUMP_HOUSING_COPE_ROUGH.NC`, with exit code 0. `revab` and `REVIII` are deleted too.
- Also, `471_CAP_REVAB.NC` shows as `471_CAP_REVA`, and `survey` says "No risks found" (rule 8). And `apply` brings out `4471_PUMP_HOUSING_COPE_ROUGH_REVZ.NC` beside a hidden `4471_PUMP_HOUSING_COPE_ROUGH_REVAA.TAP` (rule 18), after which `survey` says only "A job is invisible".

**3. A difference of case makes two jobs of one, so an old revision is missed or brought out.**
- Input: `4471_CoreBox_r9.nc`, `4471_COREBOX_R10.TAP` and `4471_r10_drag.nc`, and `survey`.
- Right: an old revision shows. NOTES.md says that a job's words may be "in any order, case, extension or folder". With `Corebox` for `CoreBox`, that's the answer.
- Seen: only "A job is invisible", with no mention of r9.
- Also, `apply` brings out `4471_pump_housing_CoreBox_rough_r9.nc` beside a hidden `4471_PUMP_HOUSING_COREBOX_ROUGH_R10.TAP`, and exits with 0 (rule 18).
- Pattern numbers do the same, though NOTES.md says that case doesn't mix a folder. Given `HX-1044710_cope_r9.nc`, `HX-1044710_core_r9.nc` and `hx-1044710_cope_r10.nc`, `apply --split` puts r10 in `1044710/`, and the others in `HX-1044710/`. The pattern's folder then shows the cope only at r9, and `survey` finds no risks.

**4. `apply` renames Git's own files, and breaks the repository.** Use this `m.json`, whose `""` is README.md's way to name programs with no extension:

    {"cutting_extensions": ["nc", ""], "machines": [
      {"name": "mill", "columns": 12, "hide": [".*"]}]}

- Input: `O1001` and `O1002`. In `jobs/`, run `git init -b production_2027`, commit both, and run `git branch production_2026`. Then `apply m.json jobs j1`.
- Right: `.git/` is left alone. No machine shows it, so no operator can confuse its rows, and an owner wouldn't expect a tool for cutting files to damage their history.
- Seen: `.git/refs/heads/production_2027` becomes `2027_production`, and so on, with exit code 0. `git log` then fails with "your current branch 'production_2027' does not have any commits yet". `undo` mends it.
- With only `nc` and `tap`, it likewise renames the copies in a hidden `.snapshot/` and `.Trash-1000/`.

**5. A name is made to start with a size's decimals, so its row gives another size.** Here the point isn't lost from the name, as it is in the last review's bug 2.
- Input: `4471_ballendmill12.5mm_r1.nc` and `4471_ballendmill12.7mm_r1.nc`, and `apply m.json jobs j1`.
- Right: a row has the whole size, or none of it. NOTES.md lets a word's end be copied, but no owner would want a 12.5 mm cutter shown as 5 mm.
- Seen: exit code 0, the rows `5mm_4471_r1_` and `7mm_4471_r1_`, and then "No risks found".

### For the owner to decide
README.md or NOTES.md allows each of these, or says nothing. Each was seen, and could hurt a user.
1. **A program or order number can pass for the pattern number.** `apply` brings out `O1001_4471_pump_housing_cope_rough_r9.nc` beside a hidden `O1002_4471_pump_housing_cope_rough_r10.tap`, and exits with 0. `survey` says only "A job is invisible", as it does for `4471_cope_r9_WO123456.nc` beside `4471_cope_r10_WO123999.tap`. README.md's list of what conceals an old revision doesn't have this.
2. **A date after `rev` is read as a revision number.** A hidden `4471_cope_rev_03.12.2026.tap` is called a spare of the older `4471_cope_rev_28.11.2026.nc`, since 28 is more than 3.
3. **`apply` brings out an earlier date.** It shortens `4471_pump_housing_cope_2026-11-02.nc` beside a hidden `4471_pump_housing_cope_2026-12-14.tap`, and exits with 0. `survey` then says only "A job is invisible".
4. **Some folders' numbers don't tell jobs apart.** A hidden `4471B/4471_cope_r1.tap` is called a spare of `4471A/4471_cope_r1.nc`. So it goes for `4471-02/` and `4471-01/`, and for `side 2/4471/` and `side 1/4471/`.
5. **A Mac's `._` file counts as the job.** If the mill hides `4471_r10_cope.nc` for its size, and lists the small `._4471_r10_cope.nc`, r10 is called a spare. The `4471_r9_cope.nc` that shows isn't mentioned.
6. **A survey that finds no cutting file says "No risks found",** with exit code 0. That happens with an empty folder, as when a stick isn't mounted, and with `cutting_extensions` written as `["nc, tap"]` or `["*"]`. A `hide` pattern such as `"A/"` is also accepted, and hides nothing.
7. **`undo` doesn't look after sheets or links.** If a new file has taken a cutting file's old name, the old sheet still goes back, and so matches the new file. A link made since `apply` is broken. Neither is mentioned.
