# Notes

## Open questions
SPEC.md leaves these open. Each says what the package does today.
- **How long does an exception last?** Until it raises the budget once, is withdrawn, or is replaced by a later one. One that lasted forever would let later savings be spent again. It does stay open while the budget tightens, so that someone else's small saving doesn't cancel it, and its limit then allows more growth than it did when it was recorded: one that allowed 1,010 to become 1,100 still allows 1,100 after savings have brought the budget down to 404. The alternative is to close it when the budget tightens.
- **Where does a first budget come from?** From the component's first build, which always passes. So a renamed component starts afresh. Its verdict is `:started`, which tooling can refuse.
- **What does a flag do?** The build passes and the budget stays, since a broken build's small size would otherwise fail every good build after it. But a flagged first build still sets the budget, and a flagged build still uses up an exception. The alternative is for a flagged build to do neither.
- **Does one component's excess hold back the others?** No, each is judged alone. Tooling that wants all or nothing saves the budgets only if every component passed.
- **Does a rerun, or an older commit that finishes late, count as a new build?** Yes, since labels aren't compared. A late one can tighten a budget that an exception has just raised, and the newer commit then needs another exception. Reruns also count in `recent_sizes`, so a broken build that's retried can come to be trusted. The alternative is for callers to number their builds, and for only a newer one to tighten.

## Rules that must always hold
1. A budget never rises unless an exception that a person recorded for that component, with a reason, allows the new value. It never rises above that exception's limit.
2. A build that fits its budget never raises it, whatever the policy says.
3. A build that exceeds its budget never tightens it.
4. Savings are kept: a build that fits, and isn't flagged, leaves the budget no higher than its size plus the headroom.
5. A build passes exactly when its size is within the budget that it leaves, so the same size passes next time.
6. History only grows. Each evaluation adds an entry, and nothing, the policy included, changes or removes one.
7. What happens to one component never touches another.
8. A first or a raised budget is no more than the build's size plus the headroom, however high the exception's limit is.
9. A policy is shown its component's whole history, and can only read.
10. Saving and loading gives back every component, with its whole history, its budget and its open exception. So these rules hold from one build to the next.

## Other rules
- A flagged build that has to set a budget, as a first build or by an exception, gets no headroom. Its verdict is still `:started` or `:raised`, and the flag is in its `advice`.
- A budget can tighten without the size dropping, if the policy now asks for less headroom or has stopped flagging it.
- Recording an exception doesn't move the budget, and one for a component that has never been built is refused.
- A person or a reason is blank if it's only whitespace or zero-width spaces. Other invisible characters, such as a direction mark, count as text.
- Names are compared exactly, and a component is never forgotten. A build's label needn't be unique, so a rerun adds another entry.
- `recent_sizes` is newest first, and counts flagged builds but not failed ones.
