# Reviews

## 2027-01-07, of 0d408a0: no bug found
All of this was tried from callers that aren't committed, mostly a program that added the package with `stet add`.
- 360,000 random calls agreed with a model written for this review, in every verdict, report text, budget, limit and retirement, and in which calls were refused. They mixed lone and whole builds, exceptions, retirements, renames, reloads and policies that flag or fail. Sizes were at and beside each budget and limit, from 0 to 2^56, and names included the empty one, control characters and the file's own field names.
- Files written by three earlier versions loaded with the same budgets and limits. A file cut at any byte, doubled or nested a million deep was refused. One with a byte-order mark, CR LF or sorted keys loaded.
- README's way of saving lost nothing when 16 processes made 320 builds at once, half through a link. The file still loaded after each of 60 kills.
- Time grew in line with size, up to 400,000 components or 5 million entries.
- README's examples compile, and its tests pass. A policy that renames, updates or appends to a file, or calls `evaluate`, doesn't compile.

### For the owner to decide
Each of these follows the ticket, README.md or NOTES.md, but could hurt a user. "The start" is a whole build in which a is 1,000 and b is 2,000.
1. **Savings made after a rename can be spent under the old name, with no exception.** After the start, rename b to c, and build c at 500, which leaves a budget of 510. Judged alone, b at 2,000 is then held at 2,040 and comes back, after which renaming c to b is refused. With whole builds, the same happens if someone answers "c: missing" by retiring c, and not by renaming it back. A whole build that measures both names also passes, with 2,040 for each.
2. **A broken build that measures 0 sets a budget of 0,** so the next good build fails until someone records an exception. The default policy always allows that. README's cautious policy allows it in the first build after a rename: rename b to c and build c at 0, and c at 2,000 is then 2,000 over.
3. **A small edit to the saved file loosens a budget, and loads without warning.** After renaming b to c, changing the 2040 in c's entry to 9000 gives c that budget, though b's history still says 2,040. In a file with no retirement, rename or set-aside entry, deleting `old_entries` put a lowered limit of 488 back to 1,100.
4. **Reverting a rename is refused if the budget was raised meanwhile,** until someone records a second exception, for the old name. This is NOTES.md's open question. The way out that README gives does work.
5. **The file only grows, and each build loads and saves all of it.** It takes about 300 bytes an entry. With 200 components and 25,000 builds it was 1.5 GB, and saving and loading took 5 s and 4.5 GB of memory.
6. **An exception can have an invisible person and reason,** such as U+200E and U+00AD. And a label with a line break can make a failed report's first line read "b2: passed", so tooling has to go by `passed`.

### What's called proved
Three slips were planted, in copies. Changing the budgets when a policy fails was refused by `stet prove`, in both `evaluate` and `evaluate_build`. Making `evaluate_build` return a report with no lines left all 117 claims proved, though 16 tests failed. The claims about a report's lines, the order of new names and the exact budgets that a whole build sets are on `whole_build.judge`, and `evaluate_build` doesn't repeat them.
