# Notes

## Rules that must always hold
A build here is one component's. A whole build is all the sizes that one call of `evaluate_build` judges.

1. A budget never rises unless an exception that a person recorded for that component, with a reason, allows the new value. It never rises above that exception's limit.
2. A build that fits its budget never raises it, whatever the policy says.
3. A build that exceeds its budget never tightens it.
4. Savings are kept: a build that fits, and isn't flagged, leaves the budget no higher than its size plus the headroom. In a whole build, they're kept only if that passes.
5. A build that isn't set aside passes exactly when its size is within the budget that it leaves, so the same size passes next time. One that's set aside hasn't passed.
6. History only grows, and no budget is lost. Each evaluation adds exactly one entry, and nothing that the package offers, nor a policy, changes or removes one.
7. What happens to one component never touches another, except that in a whole build one can hold back the others, and a rename touches its two names. A rename that's refused changes nothing.
8. A budget that a build starts or raises is no more than the build's size plus the headroom, however high the exception's limit is.
9. A policy is shown its component's whole history, and can only read.
10. Saving and loading gives back every component, with its whole history, its budget, its open exception and whether it's retired. So these rules hold from one build to the next.
11. An exception never raises a budget by more bytes than it allowed when it was recorded, however many savings, saves and loads come between. For one that's open in an old file, count from when that file is loaded. An old file is one that was saved before tightenings lowered limits.
12. Every old file loads with the histories, budgets and open exceptions that it had, even where a build spent savings. Those budgets go on saving and loading after more builds.
13. A whole build that fails changes nothing but histories. Every budget, open exception and retirement, and the list of names, is as it was.
14. A whole build that passes has measured every component that isn't retired, and each size fits the budget that it leaves.
15. Retiring a component and bringing it back never raises its budget without an exception.
16. With the default policy, judging a whole build doesn't get slower as histories get longer.
17. A rename never leaves the new name with more budget than the old one had.
18. Recording an exception that a component's history already has changes nothing.
19. Every file that the package saves, or has ever saved, loads as it did. That leaves out one whose rename was edited by hand, even if an earlier version then loaded it and saved it again.
20. A file loads only if each rename's entry matches a retirement in the old name's history, and no budget is above 2^57. Loading takes time in line with the file's size.
21. A report's text has one line for its heading, and one for each component.

## Other rules
- An exception lasts until it's used once, withdrawn or replaced, or its component is retired or is either name in a rename. One that replaces another starts at its own limit.
- When a build tightens a budget, an open exception's limit falls by the same number of bytes. It stays open, with the same person and reason. Nothing else lowers a limit.
- The lowered limit is the one that counts. It decides whether a build passes, caps the raised budget and is what `open_exception` reports. The entry that recorded the exception keeps the limit that the person gave.
- An exception that's open in an old file loads with its recorded limit, and only later tightenings lower it.
- Loading refuses a rise past a lowered limit. It needn't detect a history that was consistently rewritten to look like an old one.
- A file that counts more old entries than a history has is refused as malformed.
- A first budget comes from the component's first build, even a flagged one, or from a rename. So a component whose name changes without a rename starts afresh, with the verdict `:started`.
- A flagged build that fits passes, and leaves the budget alone. One that needs an exception uses it up.
- `evaluate` judges one component alone, so there one component's excess doesn't hold back the others.
- Builds count in the order that they're evaluated, reruns included.
- A flagged build that has to set a budget, as a first build or by an exception, gets no headroom. Its verdict is still `:started` or `:raised`, and the flag is in its `advice`.
- A budget can tighten without the size dropping, if the policy now asks for less headroom or has stopped flagging it.
- Recording an exception doesn't move the budget, and one for a component that has never been built is refused.
- A history that has the same exception twice still loads, and the second starts at its own limit. A rename copies no history, so the old name's exception can be recorded for the new name.
- A person or a reason is blank if it's only whitespace or zero-width spaces. Other invisible characters, such as a direction mark, count as text.
- Names are compared exactly, and a component is never forgotten. A build's label needn't be unique, so a rerun adds another entry.
- `recent_sizes` is newest first, and counts flagged builds but not failed ones, nor those that were set aside.
- A whole build passes exactly when no component is missing and none would exceed if judged alone. A component is missing if it has a budget, isn't retired and isn't measured, and it gets no entry.
- A whole build asks the policy once for each size, in order, before anything changes, even if it's bound to fail. If the policy fails, it isn't asked about the sizes after that one, and nothing changes.
- A whole build that passes does what judging each size in turn would. In one that fails, a component that exceeds gets its usual entry, and each other measured one gets an entry that sets it aside. A name with no budget is set aside in the report alone.
- A report lists those that exceeded, then the missing in the order that they first got a budget, then the rest. The measured ones are in the order given. A missing component's line has its budget, though the text doesn't show it.
- A report's text has no newline at its end. A backslash isn't escaped, so a line feed looks the same there as a backslash and an n.
- Retiring a component adds one entry and closes its open exception. It keeps its budget, its history and its place among the names, and an exception may be recorded for it meanwhile.
- Retiring is refused for an unknown component, a blank person, a blank reason or a component that's already retired. If several apply, the first of those is given. An unknown component isn't retired.
- A retired component comes back only when it passes alone, is measured in a whole build that passes, or is the new name in a rename. A flagged size that passes counts.
- Loading refuses a retirement that would have been refused, and a set-aside entry for a component that had no budget or would have exceeded it. It refuses either among the entries that a file says are old, since no old file had them.
- A rename retires the old name, with its person and reason. The new name takes the old one's budget, and gets one entry, with the person, the reason, the old name and that budget. Afterward neither has an open exception.
- A new name that was unknown goes last among the names. One that was retired comes back at once, and keeps its place and its history. Any text can be a new name, as it can in a build.
- A rename isn't a build. No policy is asked and no history is copied, so `recent_sizes` has only the sizes that were measured under that name, even if they're from before it was retired.
- Renaming is refused if retiring the old name would be, if the new name has a budget and isn't retired, or if the new name's budget would rise by more than its own open exception allows. If several apply, the first of those is given. The old name's exception doesn't count, and this holds even to revert a rename or swap two names.
- Loading refuses a rename's entry that has a blank person or reason, gives its own component as the old name, follows a budget that isn't retired, raises a budget past what an open exception allows, or is among the entries that a file says are old.
- A rename's entry that matches no retirement, or whose budget is above 2^57, is refused as breaking the rules, at that entry of the new name's history. Any of the old name's retirements will do, even if it has come back since, and one may match several entries.
