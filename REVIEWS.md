# Reviews

## 2027-01-08, at 6ff0d51

**Tried,** on the built program:
- About 16,000 generated shops on a real file system, with sheets, links, splits and up to three machines. In each, the dry run matched the real one, no cutting file that showed was hidden, each sheet followed or was reported, and `undo` restored every name and time, and could be repeated. Nothing panicked.
- 60 kills of `apply`, 11 of them among its changes, with kills of `undo` too. Two runs at once, and `apply` twice in a row.
- Journals that are cut short or lead into the tree, links of several kinds, names that aren't UTF-8, and names with sizes, counts and warnings in them.
- Trees of 10,000 to 20,000 files. Each command took under 6 s, but for about 24 s with a screen of 3 columns.

Not tried: FAT, NFS, power cuts, and running as a user who doesn't own the folders.

### Bugs, worst first
Each starts from a fresh `jobs/`, whose files have different contents, and this `m.json`:

    {"cutting_extensions": ["nc", "tap"], "machines": [
      {"name": "mill", "columns": 12, "extensions": ["nc"], "max_name_length": 32},
      {"name": "router", "columns": 24, "max_name_length": 32}]}

**1. A second `apply` brings out the old revision that the first held back.**
- Input: `4471_pump_housing_cope_rough_r9.nc` and `4471_pump_housing_cope_rough_r10.tap`. Run `apply m.json jobs j1`, and then `apply m.json jobs j2`, with nothing changed in between.
- Right: r9 stays off the mill, which can't list r10. That's rule 18 in NOTES.md, and the first run itself calls r9 an old revision.
- Seen: the first run renames r10 to `r10_4471_pump_housing_cope.tap`, says that r9 is `left, since mill would show this old revision`, and exits with 1. The second renames r9 to `rough_r9_4471_pump_housing.nc`, with no warning, and exits with 0. The mill now shows r9 alone, and `survey` says only that it "may be older".
- With `pump_housing_cope_rough_cut_r9.nc` and `pump_housing_cope_rough_cut_r10.tap` the same happens, and `survey` then says only "A job is invisible".

**2. A new name loses a minus sign or a decimal point, and so gives another size.** Take the router out of `m.json` for this one.
- Input: each pair below, and `apply m.json jobs j1`. `survey` suggests these names too.
- Right: each name keeps its size, or no name is found. The size is all that tells the two files apart (rule 10), and an operator picks the stock or the cutter by it.
- Seen: exit code 0, and then "No risks found".

      4471_housing_stock_-0.5_r1.nc -> 4471_r1_housing_stock_0.5.nc
      4471_housing_stock_0.5_r1.nc -> 0_4471_r1_housing_stock_0.5.nc

      4471_housing_ball_.25in_r1.nc -> 25in_4471_r1_housing_ball.nc
      4471_housing_ball_.5in_r1.nc -> 5in_4471_r1_housing_ball.nc

      4471_housing_ball_1,5mm_r1.nc -> 1_4471_r1_housing_ball_5mm.nc
      4471_housing_ball_2,5mm_r1.nc -> 2_4471_r1_housing_ball_5mm.nc

- Also, with `4471_housing_stock_0.5_r1.nc` showing, `survey` calls a hidden `4471_housing_stock_-0.5_r1.tap` a spare, which is the least of the risks. It's an invisible job.

**3. After one `apply`, `survey` no longer sees an old revision that still shows.** Set the router's `max_name_length` to 30 for this one.
- Input: `pump_housing_cope_rough_r9.nc` and `pump_housing_cope_rough_r10.tap`. Run `survey`, `apply` and `survey`.
- Right: both surveys say that the mill shows r9 and hides r10, since it still does. SPEC.md asks for that, and README.md's list of what can conceal an old revision has nothing that fits these names.
- Seen: the first says "An old revision shows, and a later one is hidden". `apply` gives `r9_pump_housing_cope_rough.nc` and `r10_pump_housing_cope.tap`, and exits with 0. The second says only "A job is invisible", and never mentions r9.
- With a pattern number in the names, the risk usually drops to "may be older". In generated shops it sometimes dropped to an invisible job even then.

**4. `apply` gives a cope and a drag one name, and then the hidden cope passes for a spare of the drag.**
- Input: `4471_pump_housing_rough_drag_r10.nc` and `new/4471_pump_housing_rough_cope_r10.tap`. Run `apply` and `survey`.
- Right: the cope is still an invisible job on the mill, as it was before. Rule 10 protects words only within a folder, so it allows these names, but the survey's answer is false.
- Seen: they become `4471_r10_pump_housing_rough.nc` and `new/4471_r10_pump_housing_rough.tap`, with exit code 0. `survey` then says "A file is hidden, but the same or a later revision shows".

### For the owner to decide
README.md or NOTES.md allows each of these. Each was seen, and could hurt a user.
1. **Shortening drops warnings.** `4471_pump_housing_cope_r9_OBSOLETE_DO_NOT_USE.nc`, which the mill hid, becomes `4471_r9_pump_housing_cope_DO.nc` and shows. The exit code is 0, and `survey` then finds no risks.
2. **A later revision in another folder isn't looked for.** With a hidden `4471_cope_r10.tap` at the top, `apply` shortens the folder of `superseded_programs_do_not_use_ever/4471_cope_r9.nc`, and exits with 0. That creates the worst risk.
3. **A cutter's radius can pass for the revision.** With `4471_pump_housing_cope_rough_r9_R5.nc` and `4471_pump_housing_cope_rough_r10_R5.tap`, and the mill alone, `apply` brings r9 out and exits with 0. `survey` then says only "A job is invisible".
4. **The order of words doesn't count.** A hidden `4471_side_2_op_1_r1.tap` is called a spare of `4471_side_1_op_2_r1.nc`. No spare's contents are compared.
5. **Some old revisions aren't seen.** The survey says only "A job is invisible" for `4471/2026/cope_r9.nc` beside a hidden `4471/2027/cope_r10.tap`, for `iss9` beside `iss10`, and for `cope_r999.nc` beside `cope_r1000.tap`. It says the same once `apply` has put letters in front of names with no pattern number, as in `A_r1_housing_operation10.nc` and `B_r9_housing_operation10.tap`.
6. **A machine that lists sheets never settles.** With 12 columns and no `extensions`, `cope_4471_r1_housing.nc` and its `.pdf` are reported as look-alikes that differ. Each `apply` renames them back and forth, and exits with 0. This is NOTES.md's first open question.
7. **Links aren't always protected.** A link from outside the tree is broken with no warning. And a folder that's reached only through a link, as with `p -> .s` where `.*` is hidden, is renamed with no regard for `max_rows`, so a file can drop off that screen.
