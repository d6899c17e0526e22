# Notes

## Rules that must always hold
A build here is one component's. A whole build is all the sizes that one call of `evaluate_build` judges. An old file is one that was saved before tightenings lowered limits.

1. A budget never rises unless an exception that a person recorded for that component, with a reason, allows the new value. It never rises above that exception's limit. Retiring a component and bringing it back is no way around that, and a rename never leaves the new name with more budget than the old one had.
2. An exception never raises a budget by more bytes than it allowed when it was recorded, however many savings, saves and loads come between, and recording it again changes nothing. For one that's open in an old file, count from when that file is loaded.
3. A build that fits its budget never raises it, whatever the policy says, and one that exceeds its budget never tightens it.
4. A build that fits, and isn't flagged, leaves the budget no higher than its size plus the headroom, unless its whole build fails. So does one that starts or raises a budget, however high the exception's limit is.
5. A build that isn't set aside passes exactly when its size is within the budget that it leaves, so the same size passes next time. One that's set aside hasn't passed.
6. A whole build that passes has measured every component that isn't retired, and each size fits the budget that it leaves. One that fails changes nothing but histories: every budget, open exception and retirement, and the list of names, is as it was.
7. History only grows, and no budget is lost. Each evaluation adds exactly one entry, and nothing that the package offers changes or removes one. A policy is shown its component's whole history, and can only read.
8. What happens to one component never touches another, except that in a whole build one can hold back the others, and a rename touches its two names. A call that's refused changes nothing.
9. Every file that the package saves, or has ever saved, loads with the components, histories, budgets, open exceptions and retirements that it had, and goes on saving and loading after more builds. That includes an old file in which a build spent savings. It leaves out a file whose rename was edited by hand, even if an earlier version then saved it again.
10. A file loads only if each rename's entry matches a retirement in the old name's history, and no budget is above 2^57.
11. Loading takes time in line with the file's size. With the default policy, judging a whole build doesn't get slower as histories get longer.
12. A report's text has one line for its heading, and one for each component.

## Other rules
These are the ones that neither SPEC.md nor README.md gives.

Builds
- Names are compared exactly, and any text can be one. A label needn't be unique, so a rerun adds another entry.
- `names()` is in the order that the names first got a budget. A retired name keeps its place, even when it comes back.
- A budget can tighten without the size dropping, if the policy now asks for less headroom or has stopped flagging it.
- A flagged build that starts or raises a budget still has the verdict `:started` or `:raised`, and the flag is in its `advice`. One that needs an exception uses it up.
- A whole build asks the policy about each size in order, before anything changes, even if it's bound to fail. If the policy fails, it isn't asked about the later sizes.
- In a whole build that fails, a size that exceeds gets its usual entry, and one that's set aside gets an entry with the label, the size and the advice. A missing component gets none, and nor does a name with no budget.

Reports
- The missing are in the order of `names()`, and the others are in the order given. A missing component's line has its budget, though the text doesn't show it.
- The text has no newline at its end, and only line breaks are escaped. So a line feed looks the same there as a backslash and an n. The report's fields and the saved file keep the originals.

Exceptions, retirements and renames
- A person or a reason is blank if it's only whitespace or zero-width spaces. Other invisible characters, such as a direction mark, count as text.
- Recording an exception doesn't move the budget. It starts at its own limit, even if it replaces one that was lowered, and only a build that tightens the budget lowers that.
- An exception may be recorded for a retired component. The old name's exception may be recorded again for the new name, whose history doesn't have it.
- An unknown component isn't retired. A flagged size that passes brings a retired one back.
- A rename gives the old name a retirement, with the rename's person and reason. It gives the new name one entry, with those, the old name and the budget. No policy is asked.
- A rename onto a name that was retired with a lower budget needs that name's own exception, even to revert a rename or swap two names.

Saved files
- The field `old_entries` counts the entries of each history that came from an old file. A file that counts more than a history has is malformed, and one that counts a retirement, a set-aside entry or a rename's entry breaks the rules at that entry.
- A history that has the same exception twice loads, and the second starts at its own limit.
- Loading refuses a rise past a lowered limit. It needn't detect a history that was consistently rewritten to look like an old one.
- A rename's entry has to match another name's retirement in its person, its reason and the budget at the time. Any of the old name's retirements will do, even if it has come back since, and one may match several entries. Otherwise the file breaks the rules at that entry of the new name's history.
