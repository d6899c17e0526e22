# ratchet
A Stet package that keeps bundles, images and binaries from slowly growing. Give it each component's size after every build. When a component shrinks, its budget tightens to the new size plus a small headroom. A budget rises only through an exception that a person has recorded.

Add it with `stet add PATH/TO/THIS/FOLDER tools/ratchet`.

    import tools/ratchet { Budgets, Exception }

    test "savings can't be quietly spent" {
      var budgets = Budgets.new()
      expect budgets.evaluate("web.js", "build 1", 1000).new_budget == 1020
      expect budgets.evaluate("web.js", "build 2", 800).new_budget == 816
      expect not budgets.evaluate("web.js", "build 3", 900).passed()

      budgets.record_exception("web.js", Exception { person: "Ann", reason: "Maps", limit: 950 })
      expect budgets.evaluate("web.js", "build 4", 900).new_budget == 918
    }

demo/main.stet is a whole program to start from.

| Call | What it does |
|-|-|
| `evaluate_build(build, sizes, policy)` | Judges a whole build's sizes together, and returns a `Report`. See below. |
| `evaluate(name, build, size, policy)` | Judges one size alone, moves the budget, and returns the `Evaluation` that it adds to the history. `build` is your own label, and the policy is optional. |
| `record_exception(name, exception)` | Lets one later build or rename raise the budget, to at most the limit. It needs a person, a reason and a limit above the budget, and replaces any exception that's still open. A repeat is refused. |
| `withdraw_exception(name, withdrawal)` | Closes an unused exception. It needs a person and a reason. |
| `retire(name, retirement)` | Lets whole builds leave a component out. It needs a person and a reason. |
| `rename(old_name, new_name, renaming)` | Retires the old name, and gives its budget to the new one. It needs a person and a reason. See below. |
| `budget(name)`, `open_exception(name)`, `is_retired(name)`, `history(name)`, `names()` | Read the budgets. |
| `to_json()`, `Budgets.from_json(source)` | Save and load them. |

| Verdict | The build | Its budget |
|-|-|-|
| `:started` | is the first under a name with no budget | is set to the size plus the headroom |
| `:tightened` | fits, with more than the headroom to spare | drops to the size plus the headroom |
| `:held` | fits, with no more than that | stays |
| `:flagged` | fits, but the policy finds it suspicious | stays |
| `:raised` | is too large, but within an open exception's limit | rises to the size plus the headroom, or to the limit if that's lower |
| `:exceeded` | is too large, so `passed()` is false | stays |

An exception doesn't hand savings back. When a build tightens a budget, an open exception's limit falls by the same number of bytes. Say that one allows a budget of 1,020 to reach 1,100, and a cleanup brings the budget down to 408. The limit is then 488, which is what `open_exception` reports and what builds are judged by. The history's entry still says 1,100.

Nor does recording it again. An exception with exactly the same person, reason and limit as one in that component's history is refused as `:already_recorded`, whether that one is open or closed. The limit that's compared is the one that the person gave, and any other refusal comes first. A person who means it again gives a new reason.

An exception counts from the budget when it's recorded. If that cleanup had come just before, the same limit would allow 692 bytes, and not 80. So just before your tooling records one, in the same update, it should check that `budget(name)` is still the budget that the person saw.

## Whole builds
`evaluate_build` takes a label, a `Map` of sizes by name, and an optional policy. A component is *missing* if it has a budget, isn't retired and isn't measured. The build passes exactly when none is missing, and none would exceed if judged alone. It then does what `evaluate` would for each size in turn.

A build that fails changes nothing but histories, so a commit that moves code from one component to another doesn't fail its own revert. A component that exceeds gets its usual entry, and a missing one gets none. Every other size is *set aside*, with an entry that has the label, the size and the policy's advice. A new name is set aside in the report alone, and stays unknown.

The `Report` has `passed` and `lines`. Each line has a `name` and an `outcome`, which is `:judged(verdict)`, `:set_aside` or `:missing`. It has a `size`, an `advice`, an `old_budget` and a `new_budget` where there are any. Those that exceeded come first, then the missing, then the rest. `text()` is for the build's log:

    b2: failed
    web.js: exceeded, size 2400, budget 2040, 360 over
    admin.js: missing
    app.css: set aside, size 10, budget 1020 (too small)
    maps.js: set aside, size 50, no budget

In that text, a line feed in a label, a name or a policy's reason is shown as `\n`, and a carriage return as `\r`. Every other character stays as it is, so tooling should read the report's fields, which keep the originals, as the saved file does.

When a component is no longer built, a person retires it, as in `budgets.retire("admin.js", Retirement { person: "Ann", reason: "Merged" })`. That closes its open exception, but it keeps its budget and its history. If it's measured again, it's judged against that budget. It comes back when it passes alone, is measured in a whole build that passes, or is the new name in a rename.

## Renaming
When a component's name changes, a person renames it before the first build under the new name. Otherwise that name would start afresh, at any size.

    import tools/ratchet { Budgets, Renaming }

    test "a budget follows a rename" {
      var budgets = Budgets.new()
      expect budgets.evaluate("web.js", "build 1", 2000).new_budget == 2040

      budgets.rename("web.js", "main.js", Renaming { person: "Ann", reason: "New bundler" })
      expect budgets.is_retired("web.js") and budgets.budget("main.js") == 2040
      expect not budgets.evaluate("main.js", "build 2", 5000).passed()
    }

The old name is retired, and keeps its budget and its history. The new name takes that budget, and gets one `:renamed` entry, with the `person`, the `reason`, the `old_name` and the `budget`. Afterward neither name has an open exception. No history is copied, so a policy has no recent sizes for a name that's never been measured. The one below also goes by the budget, until there are two.

The new name may be unknown, and then goes last among the names. It may also be a retired component's, as when a rename is reverted. That one comes back at once, and keeps its place and its history.

| Refusal | Why |
|-|-|
| `:unknown_component`, `:already_retired` | The old name is unknown, or retired. |
| `:blank_person`, `:blank_reason` | The person or the reason is blank. |
| `:new_name_in_use` | The new name has a budget and isn't retired. |
| `:new_name_has_lower_budget` | The new name was retired with a lower budget than the old name has, and only an exception can raise that. Record one for the new name, with a limit of at least the old name's budget, and rename again. |

## Policies
The default policy leaves a headroom of 2%, rounded up, and flags nothing, so a broken build that measures 0 tightens its budget to 0. To guard against that, pass your own. It's given a `Review`, with the component's `name`, `size`, `budget` and `history`, and answers `:headroom(bytes)` or `:suspicious(why)`.

    import tools/ratchet { Advice, Review }

    fn cautious_policy(review: Review) -> Advice {
      recent = review.recent_sizes(2)
      if recent.any(earlier => review.size < earlier / 2) {
        return :suspicious("it's less than half of a recent size")
      }

      // A rename gives a name a budget, but no sizes.
      if recent.size < 2 and review.budget is some(budget) and review.size * 2 < budget {
        return :suspicious("it's less than half of the budget")
      }

      review.percent_headroom(1)
    }

`recent_sizes(n)` gives the sizes of the last n builds that passed, so not those that were set aside, and `percent_headroom(p)` advises p% of the size, rounded up. So this policy doubts a drop for two builds, and trusts it on the third, even if all three are reruns of one broken build. That goes for a drop just after a rename too, though a name that comes back with two sizes of its own is compared with those, however old they are. A flag doesn't guard a component's first build, which sets the budget anyway.

A policy is a `readonly fn`. It may log or read a file, but one that edits the history or writes a file doesn't compile. If it fails, the call passes the failure on, and nothing changes.

## Keeping budgets between builds
The package does no I/O. Create the file once, with `io.save_new(file, Budgets.new().to_json())`. Then make every change to it inside `io.update`, exceptions included, so that two jobs can't overwrite each other's entries. Treat a missing file as an error, since starting afresh would forget every budget.

    import io
    import tools/ratchet { Budgets, Report }

    data MissingBudgets {}

    fn check_build(file: Path, build: Str, sizes: Map<Text, Size>) -> Report {
      var report: Report? = none
      io.update(file, saved => {
        // This closure runs again if something else changes the file meanwhile.
        var budgets = Budgets.from_json(saved else fail MissingBudgets {})
        report = budgets.evaluate_build(build, sizes)
        budgets.to_json().into_bytes()
      })

      report else panic("an update that succeeds has run its closure")
    }

Print the report's `text()`, and fail the job unless it `passed`. Jobs on one machine take turns, even if they reach the file by a symbolic link. Jobs on several machines need a lock or a transaction of your own.

There must be just one copy of the file. Copies part ways without warning, and savings that are kept in one can be spent in another. A hard link doesn't share the file, since the first save replaces it under one name and leaves the other behind. Each git branch that changes it has a copy too. If a merge gives a conflict, a person keeps one side's file whole, and does the other side's work again: its builds, exceptions, withdrawals, retirements and renames. Keeping parts of both can lose a build, or leave a file that won't load.

Builds count in the order that they're evaluated, so an older commit that's evaluated late can tighten a budget that a newer one needs. To try such a commit, or a branch that may never be merged, evaluate it and don't save.

Loading replays each history, and refuses an entry that the rules wouldn't have made. A rename's entry needs a retirement in the old name's history, with the same person and reason, made when that name had the entry's budget. No budget may be above 2^57, the most that a build can set. Loading can't tell if a history was cut short or consistently rewritten, or whether a person is who they say, so control who may write the file.

An old file, which was saved before tightenings lowered limits, loads as it did. An exception that's open in it has its recorded limit, and only later tightenings lower that. Every file that's saved now has the field `old_entries`, which counts the entries of each history that came from an old file. Earlier versions of this package refuse that field, no version from before whole builds reads a retirement or a set-aside entry, and none from before renames reads a rename's. So upgrade all the jobs that share a file together.

## What's proved
These hold for every size and every length of history, and whatever a policy answers. Each name has a budget of its own, so savings made after a rename don't tighten the old name's budget, and a build that uses the old name again can spend them.

Of exceptions, saving, and builds of one size that's judged alone:
- A budget rises only if that component's history already has an open exception, with a person and a reason, and never above its limit. The rise closes the exception.
- A build that tightens a budget lowers an open exception's limit by exactly as many bytes, and leaves its person and reason. Any other build leaves it as it was, or uses it up. A new exception starts at the limit that its person gave.
- An exception is refused exactly when the component is unknown, the person or the reason is blank, the limit isn't above the budget, or the component's history already has it. The bytes of growth that a component's open exception allows only go up when one is recorded that its history didn't have.
- A first build sets the budget to exactly its size plus the headroom. So does a build that raises it, unless the exception's limit is lower. If either is flagged, it gets no headroom.
- A build that fits never raises its budget. It leaves the lower of the old budget and its size plus the headroom, or the old budget if it's flagged.
- A build that exceeds its budget never tightens it, and passes exactly when an open exception's limit covers it.
- A build passes exactly when it fits the budget that it leaves, and its verdict is the one in the table of verdicts.
- Each evaluation, exception, withdrawal and retirement adds one entry to the history, and no method changes or removes one. A call that fails changes nothing, and no call touches a component that it doesn't name.
- A policy is asked once for each evaluation. It's shown the right name, size and budget, and the component's whole history, and its answer is the one that's used. If none is passed, the headroom is 2%. `recent_sizes`, `percent_headroom` and `default_policy` give exactly what's described.
- Loading what was saved never gives anything but the same components, in the same order, with the same histories, budgets, open exceptions and retirements.
- Any file that loads gives just the histories that are written in it, and in each of them every rise is within an open exception's limit. Savings lower that limit as usual, unless they're in entries that the file marks as old.
- An exception that's open in an old file loads with a limit that a person recorded in that history.
- Once a component has a budget, no run of builds lets it grow past that budget, even if the run saves and loads between builds. If an exception was open when the run began, the ceiling is its limit instead.
- All that a budget rises in such a run adds up to no more than the bytes that its open exception allowed when the run began, whatever savings come between.

Of whole builds and retiring:
- A whole build passes exactly when no component is missing, and each size is new, within its budget or within its open exception's limit.
- A whole build that fails changes nothing but histories. Every budget, open exception and retirement, and the list of names, is as it was. A size that exceeds gets its usual entry, each other size with a budget gets one that sets it aside, and no other component is touched.
- A whole build that passes has measured every component that isn't retired, and each size fits the budget that it leaves. Each gets one entry, with the verdict and the budget that it would get alone, and new names are added in the order given.
- A whole build raises a budget only within an open exception's limit, which closes the exception. An exception that stays open allows just as many bytes of growth as it did.
- The policy is asked once for each size, in order, and is shown the component as it was before the build. Its answers are the ones that are used, and the call fails exactly when it does.
- A report has one line for each measured or missing component, in the order described, with its true outcome, size, advice and budgets.
- A report's text has one line for its heading and one for each of the report's lines, and no carriage return, whatever the labels, names and reasons are.
- Retiring is refused exactly when the component is unknown or already retired, or the person or the reason is blank. It keeps the budget and the names, and closes the open exception. So the component needs a new exception to come back with a higher budget.
- A retired component comes back exactly when it passes alone, is measured in a whole build that passes, or is the new name in a rename.
- No file loads with a retirement that would have been refused, or with a set-aside entry for a component that had no budget or would have exceeded it.

Of renaming:
- A rename is refused exactly in the cases in the table of refusals, and then changes nothing. A rename that goes through touches only its two names.
- The old name is retired with that person and reason, and keeps its budget. The new name has exactly that budget, isn't retired, and gets one entry with the person, the reason, the old name and the budget. Neither has an open exception.
- An unknown new name goes last among the names, and a retired one keeps its place.
- A rename raises a retired component's budget only within the limit of that component's own open exception.
- Whatever builds follow, each judged alone, nothing larger than the old name's budget passes under the new name until a person acts again.
- No file loads with a rename's entry that has a blank person or reason, names its own component, follows a budget that isn't retired, or raises one past what an exception allows.
- In any file that loads, and after any call, each rename's entry matches a retirement in the old name's history, in its person, its reason and the budget at the time. No component's budget is above 2^57.

The claims are in ratchet.stet and whole_build.stet, those about files are in saved.stet and component.stet, the one about a report's text is in report.stet, and those about several calls are in proved.stet.

**Where the proofs stop.**
- A report's lines, the order of new names, and a whole build's exact verdicts and budgets are proved of an inner function, `whole_build.judge`. That `evaluate_build` passes them on unchanged is only tested.
- A saved file is proved to load as long as it has no escape for half a surrogate pair, such as a lone `\ud83d`. That `to_json` never writes one is only tested, on every Unicode character, since Stet's `json.pretty` doesn't claim it. Such a file would be refused, and not misread.
- The proofs about saving go from the text that `to_json` returns to the text that `from_json` is given. Keeping that text safe and current is up to you.
- `evaluate` and `evaluate_build` are proved for policies that give any answer or fail. A policy that panics or never returns is outside the proofs.
- That history only grows is proved of methods, and a plain function could go around it. So test/interface.sh lists the package's public functions, and fails on any other until a person has checked it and added it.
- All the proofs assume the claims of Stet's standard library, which includes its JSON.

**Checked by the compiler:** a policy can't edit the history, or write or remove a file. test/misuse.sh checks that such programs are still refused.

**Only tested:** what each line of a report's text says, that a whole build that passes saves the very same file as judging each size in turn, that the saved format stays the same, that files from earlier versions still load, including those with a repeated exception, which reason a refusal or a load error gives, the cautious policy, and that the example above keeps jobs apart. Generated runs, which have whole builds, retirements and renames and may start from an old file, are also compared with a plain model. test/large.stet saves and loads 200,000 entries and 42,000 renames, and test/long_histories.stet checks that judging a whole build doesn't slow down as histories grow. Saving and loading do take longer, and so does recording an exception, which searches its component's history. test/load_time.stet checks that loading takes time in line with the file's size.

**Checked at run time:** a size or a limit outside 0 to 2^56, or a percent outside 0 to 100, is a caller's mistake, which panics. So convert outside numbers with `Size.of`.
