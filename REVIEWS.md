# Reviews

## 2027-01-07, of 0d408a0: no bug found
All of this was tried from callers that aren't committed, mostly a program that added the package with `stet add`.
- 360,000 random calls agreed with a model written for this review, in every verdict, report text, budget, limit and retirement, and in which calls were refused. They mixed lone and whole builds, exceptions, retirements, renames, reloads and policies that flag or fail. Sizes were at and beside each budget and limit, from 0 to 2^56, and names included the empty one, control characters and the file's own field names.
- Files written by three earlier versions loaded with the same budgets and limits. A file cut at any byte, doubled or nested a million deep was refused. One with a byte-order mark, CR LF or sorted keys loaded.
- README's way of saving lost nothing when 16 processes made 320 builds at once, half through a link. The file still loaded after each of 60 kills.
- Time grew in line with size, up to 400,000 components or 5 million entries.
- README's examples compile, and its tests pass. A policy that renames, updates or appends to a file, or calls `evaluate`, doesn't compile.

### For the owner to decide
Each of these follows the ticket, README.md or NOTES.md, but could hurt a user. "The start" is a whole build in which a is 1,000 and b is 2,000.
1. **Savings made after a rename can be spent under the old name, with no exception.** After the start, rename b to c, and build c at 500, which leaves a budget of 510. Judged alone, b at 2,000 is then held at 2,040 and comes back, after which renaming c to b is refused. With whole builds, the same happens if someone answers "c: missing" by retiring c, and not by renaming it back. A whole build that measures both names also passes, with 2,040 for each.
2. **A broken build that measures 0 sets a budget of 0,** so the next good build fails until someone records an exception. The default policy always allows that. README's cautious policy allows it in the first build after a rename: rename b to c and build c at 0, and c at 2,000 is then 2,000 over.
3. **A small edit to the saved file loosens a budget, and loads without warning.** After renaming b to c, changing the 2040 in c's entry to 9000 gives c that budget, though b's history still says 2,040. In a file with no retirement, rename or set-aside entry, deleting `old_entries` put a lowered limit of 488 back to 1,100.
4. **Reverting a rename is refused if the budget was raised meanwhile,** until someone records a second exception, for the old name. This is NOTES.md's open question. The way out that README gives does work.
5. **The file only grows, and each build loads and saves all of it.** It takes about 300 bytes an entry. With 200 components and 25,000 builds it was 1.5 GB, and saving and loading took 5 s and 4.5 GB of memory.
6. **An exception can have an invisible person and reason,** such as U+200E and U+00AD. And a label with a line break can make a failed report's first line read "b2: passed", so tooling has to go by `passed`.

### What's called proved
Three slips were planted, in copies. Changing the budgets when a policy fails was refused by `stet prove`, in both `evaluate` and `evaluate_build`. Making `evaluate_build` return a report with no lines left all 117 claims proved, though 16 tests failed. The claims about a report's lines, the order of new names and the exact budgets that a whole build sets are on `whole_build.judge`, and `evaluate_build` doesn't repeat them.

## 2027-01-07, of 2b98b58: no bug found
This second review looked where the one above didn't. It used callers that aren't committed, mostly a command built around README's way of saving.
- 40,000 saved files each had one or two fields or entries removed, moved, copied or given a wrong type or an extreme number. A loader written for this review agreed on all of them: 33,500 were refused with no panic, and 6,500 loaded with the same budgets, limits and retirements.
- A file that was replaced or overwritten during a build was read again, and the build was judged by the new one. One that was removed or cut short meanwhile gave an error, as did an empty file, a folder and a dangling link. A write that failed partway left the file as it was.
- In 2,306 pairs of branches that each changed the file, no plain git merge that loaded had lost an entry.
- Fifteen more ways for a policy to change the disk don't compile, such as through an open file or folder, a lock, a link, a task or a cleanup. Nor can an importer add a method to `Budgets`, reach its inner modules or decode one from JSON by itself.
- A chain of 100,000 renames, as many rounds of exceptions and retirements, 100,000 missing components and megabytes of escapes each took under a second. `recent_sizes` goes back over every failed build, but that took under a millisecond a call with 100,000 in a row.
- `stet release` passes in the package and in a program that adds it, and so does `stet prove deps` there.

### For the owner to decide
These add to the six above, and have the same start. None goes against a ticket, README.md or NOTES.md.

7. **Recording an exception twice, or a moment late, hands savings back.** After the start, Ann's exception for a has a limit of 1,100, and a build with a at 400 lowers that to 488. If the job that recorded it is rerun, the limit is 1,100 again, and a at 1,090 raises the budget from 408 to 1,100. The same happens if that build is saved just before her exception is. She approved 80 bytes and 692 were spent, since the call isn't told which budget she saw.
8. **Any excess uses up an exception, even one from an unrelated commit.** After the start, record one for a with a limit of 1,500. A build with a at 1,021 raises the budget to 1,042 and closes it, so the feature that it was for, at 1,400, is 358 over.
9. **A new name passes at any size, with nobody's say.** After the start, a whole build of a 1,000, b 2,000 and c 900,000 passes. So growth that goes into a new chunk is never refused, unless the tooling looks for `:started`.
10. **README doesn't warn against merging the file in git.** Of the 2,306 merges, 2,002 had conflicts, and 11 had none but gave a file that doesn't load, as when both branches added one name. That stops every job until someone edits it. One `--union` merge lost a build silently: from an empty file, one branch judged a at 1,100 and d at 1,000, the other judged a at 1,000 under the same label, and the merge left a's budget at 1,122, not 1,020.
11. **Jobs that share the file by a hard link part ways without warning.** After the start, one tightens a to 510, and the other then passes a at 1,000. README only promises this for symbolic links.
12. **A job that's suspended while it saves holds up all the others,** since README's example waits without a limit. The one that waits does log why, and lost nothing when the first resumed.
13. **Two names can't be swapped without an exception,** though nothing grows. After the start, renaming a to t works, but b to a is then refused. This is NOTES.md's open question in another form.
