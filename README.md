# ratchet
This Stet package keeps bundles, images and binaries from slowly growing. After every build, you give it the size of each component, and it checks those sizes against budgets that you keep in a file. When a component shrinks, its budget tightens to the new size plus a small headroom, so the savings can't be quietly spent. A budget rises only through an exception that a person has recorded.

## Judging a build
The main job is to judge a whole build against the saved budgets. To make a command that does it, create a program and add this package.

```sh
stet new sizes tool empty
cd sizes
stet add PATH/TO/THIS/FOLDER tools/ratchet
```

Put this in src/main.stet. It treats each file in the folder dist as a component.

```stet
import io
import tools/ratchet { Budgets, Report }

data MissingBudgets {}

fn check_build(file: Path, build: Str, sizes: Map<Text, Size>) -> Report {
  var report: Report? = none
  io.update(file, saved => {
    // This closure runs again if something else changes the file meanwhile.
    var budgets = Budgets.from_json(saved else fail MissingBudgets {})
    report = budgets.evaluate_build(build, sizes)
    budgets.to_json().into_bytes()
  })

  report else panic("an update that succeeds has run its closure")
}

fn main() -> u8 {
  match Env.args() {
    ["create"] => {
      io.save_new("budgets.json", Budgets.new().to_json())
      0
    }
    ["check", build] => {
      var sizes = Map<Text, Size>()
      for name in io.list_names("dist") { sizes[name] = io.read("dist/{name}").size }
      report = check_build("budgets.json", build, sizes)
      Console.print(report.text())
      if report.passed { 0 } else { 1 }
    }
    else => {
      Log.line("usage: sizes create, or sizes check LABEL")
      2
    }
  }
}
```

Let the program use those files, and create the budgets once. Then check each build, under a label such as its commit. Here, web.js grows in the second build.

```sh
stet needs --fix
stet run -- create

mkdir dist
head -c 1000 /dev/zero > dist/app.css
head -c 2000 /dev/zero > dist/web.js
stet run -- check b1

head -c 2400 /dev/zero > dist/web.js
stet run -- check b2
```

The two checks print these reports. The second exits with 1, which fails the job.

```text
b1: passed
app.css: started, size 1000, budget 1020
web.js: started, size 2000, budget 2040
b2: failed
web.js: exceeded, size 2400, budget 2040, 360 over
app.css: set aside, size 1000, budget 1020
```

A whole build passes when no size exceeds and no component is *missing*, which means that it has a budget, isn't retired and wasn't measured. Each size then gets one of these verdicts, in an entry in its component's history.

| Verdict | The size | The budget |
|-|-|-|
| `:started` | is the first under a name with no budget | is set to the size plus the headroom |
| `:tightened` | fits, with more than the headroom to spare | drops to the size plus the headroom |
| `:held` | fits, with no more than that | stays |
| `:flagged` | fits, but the policy finds it suspicious | stays |
| `:raised` | is too large, but within an open exception's limit | rises to the size plus the headroom, or to the limit if that's lower |
| `:exceeded` | is too large, and no exception covers it | stays |

A build that fails changes nothing but histories, so a commit that moves code between components doesn't fail its own revert. The sizes that didn't exceed are *set aside*, and a new name stays unknown.

A report's `lines` list those that exceeded, then the missing, then the rest. Each has a `name` and an `outcome`, which is `:judged(verdict)`, `:set_aside` or `:missing`. It has a `size`, an `advice`, an `old_budget` and a `new_budget` where there are any. Tooling should read those fields and `passed`, since `text()` is only for the log, and shows line breaks in labels, names and reasons as `\n` and `\r`.

**A new name passes at any size.** Growth that goes into a new chunk is never refused, unless your tooling looks for the outcome `:judged(:started)`.

To judge one size alone, call `evaluate(name, build, size)`, and look at the result's `verdict` or `passed()`. To read the budgets, call `names()`, `budget(name)`, `open_exception(name)`, `is_retired(name)` and `history(name)`. A size or a limit outside 0 to 2^56 panics, so convert outside numbers with `Size.of`.

## Exceptions, retirements and renames
Each of these decisions needs a person and a reason, and is kept in the history.

```stet
budgets.record_exception("web.js", Exception { person: "Ann", reason: "Maps", limit: 2500 })
budgets.withdraw_exception("web.js", Withdrawal { person: "Bo", reason: "Dropped" })
budgets.retire("app.css", Retirement { person: "Ann", reason: "Merged" })
budgets.rename("web.js", "main.js", Renaming { person: "Ann", reason: "New bundler" })
```

An **exception** lets one later build or rename raise a budget, to at most its limit. It stays open until it's used, withdrawn or replaced by another, or until its component is retired or is either name in a rename.
- Any excess uses it up, even one byte from an unrelated commit. The feature that it was for then needs another.
- It doesn't hand savings back. If it lets a budget of 1,020 reach 1,100, and a cleanup tightens that budget to 408, its limit falls to 488. That's what `open_exception` reports, though the history still says 1,100.
- It counts from the budget when it's recorded. Had that cleanup come just before, the same limit would allow 692 bytes, and not 80. So in the same update that records one, check that `budget(name)` is still what the person saw.

**Retiring** a component lets whole builds leave it out. It keeps its budget and its history, and is judged against that budget if it's measured again. It comes back when it passes alone, is measured in a whole build that passes, or is the new name in a rename.

A **rename** retires the old name, and gives its budget, but none of its history, to a name that's unknown or retired. Rename a component before the first build under its new name, or that name will start afresh. The old name keeps its own budget, so a build that uses it again can spend the savings that were made after the rename.

A call that's refused changes nothing, and fails with the first of these that applies.

| Refusal | When it's given |
|-|-|
| `:unknown_component` | The component, or a rename's old name, has no budget. |
| `:blank_person`, `:blank_reason` | The person or the reason is blank. |
| `:limit_not_above_budget` | An exception would allow no growth. |
| `:already_recorded` | The component's history has an exception, open or closed, that was given with the same person, reason and limit. A person who means it again gives a new reason. |
| `:no_open_exception` | There's no exception to withdraw. |
| `:already_retired` | The component to retire or rename is retired. |
| `:new_name_in_use` | The new name has a budget and isn't retired. |
| `:new_name_has_lower_budget` | The new name was retired with a lower budget, and no open exception of its own allows the old name's. Record one, and rename again. |

## Policies
The default policy leaves a headroom of 2%, rounded up, and flags nothing, so a broken build that measures 0 tightens its budget to 0. To guard against that, pass your own as the last argument of `evaluate_build` or `evaluate`. It's given a `Review`, with the component's `name`, `size`, `budget` and `history`, and answers `:headroom(bytes)` or `:suspicious(why)`.

```stet
import tools/ratchet { Advice, Review }

fn cautious_policy(review: Review) -> Advice {
  recent = review.recent_sizes(2)
  if recent.any(earlier => review.size < earlier / 2) {
    return :suspicious("it's less than half of a recent size")
  }

  // A rename gives a name a budget, but no sizes.
  if recent.size < 2 and review.budget is some(budget) and review.size * 2 < budget {
    return :suspicious("it's less than half of the budget")
  }

  review.percent_headroom(1)
}
```

`recent_sizes(n)` gives the last n sizes that passed, newest first, including flagged ones. `percent_headroom(p)` advises p% of the size, rounded up, and panics unless p is from 0 to 100.

This policy doubts a drop for two builds and trusts it on the third, even if all three are reruns of one broken build. That goes for a drop just after a rename too, though a name that comes back with two sizes of its own is compared with those, however old they are. A flag doesn't stop a size from starting or raising a budget, but that budget gets no headroom.

A policy may log or read a file, but one that edits the history or writes a file doesn't compile. If it fails, the call passes the failure on, and nothing changes.

demo/main.stet shows this policy judging one bundle alone, through a cleanup, a broken build and an exception. It judges no whole build and keeps no file, so start from the example at the top.

## Looking after the file
The package does no I/O, so the file is in your care.
- **Make every change inside `io.update`,** exceptions included. Jobs on one machine then take turns, even through a symbolic link. Jobs on several machines need a lock or a transaction of your own.
- **Treat a missing file as an error,** since starting afresh would forget every budget.
- **Keep just one copy.** Copies part ways without warning, and savings that are kept in one can be spent in another. A hard link becomes a copy at the first save, and so does each git branch that changes the file. If a merge gives a conflict, keep one side's file whole, and do the other side's builds and decisions again. Keeping parts of both can lose a build, or leave a file that won't load.
- **Builds count in the order that they're judged.** An older commit that's judged late can tighten a budget that a newer one needs. To try such a commit, or a branch that may never be merged, judge it and don't save.
- **The file only grows,** by about 300 bytes an entry, and each job loads and saves all of it. With 200 components and 25,000 builds it was 1.5 GB, and saving and loading it took 5 s and 4.5 GB of memory. Recording an exception also takes longer as its component's history grows.
- **Control who may write it.** Loading replays each history, and refuses an entry that the rules wouldn't have made. But it can't tell if a history was cut short or consistently rewritten, or whether a person is who they say.
- **Upgrade all the jobs that share it together.** Earlier versions' files still load, but an earlier version refuses a field or a kind of entry that's newer than it is. In an *old file*, which was saved before tightenings lowered limits, an open exception has the limit that was recorded, and only later tightenings lower it.

## What's proved
These hold for every size and every length of history, whatever a policy answers.
- A budget rises only within the limit of its component's own open exception, and the rise closes that exception. The bytes of growth that a component is allowed only go up when a person records an exception that's new to its history.
- A size that's judged alone gets the verdict and the budget in the table, where a flag counts as no headroom for starting or raising one. So a size that fits never raises its budget, and one that exceeds never tightens it.
- No run of sizes that are judged alone gets past the budget, or the open exception's limit, that a component began with, even if the run saves and loads. After a retirement or a rename, none gets past the budget that was kept or handed on.
- A whole build passes exactly when no size exceeds and no component is missing. If it passes, each size gets the verdict and the budget that it would get alone. If it fails, only histories change.
- A report has an accurate line for each measured or missing component, in the order described. Its text has one line for each of those, and one for its heading.
- An exception, a withdrawal, a retirement or a rename is refused exactly in the cases in the table, and otherwise does what's described above.
- No method changes or removes an entry of a history, or touches a component that it doesn't name. A call that fails changes nothing.
- A policy is asked once for each size, and is shown the component as it was before the build. Its answer is the one that's used. The default policy, `recent_sizes` and `percent_headroom` give what's described.
- Loading what was saved gives back the same components, histories, budgets, open exceptions and retirements.
- A file that loads has only entries that the rules would have made, except that an exception may be repeated, and that entries which the file marks as old lower no limit. Each rename's entry matches a retirement of its old name, and no budget is above 2^57.

Most of the claims are in ratchet.stet, and those about several calls are in proved.stet.

### Where the proofs stop
- A report's lines, the order of new names, and a whole build's exact verdicts and budgets are proved of an inner function, `whole_build.judge`. That `evaluate_build` passes them on unchanged is only tested.
- A saved file is proved to load as long as it has no escape for half a surrogate pair, such as a lone `\ud83d`. That `to_json` never writes one is only tested, on every Unicode character. Such a file would be refused, and not misread.
- The proofs about saving go from the text that `to_json` returns to the text that `from_json` is given. Keeping that text safe and current is up to you.
- A policy that panics or never returns is outside the proofs.
- That history only grows is proved of methods, and a plain function could go around it. So test/interface.sh fails on any new public function until a person has checked it.
- All the proofs assume the claims of Stet's standard library, which includes its JSON.

### What's only tested
- Tests check what each line of a report's text says, which reason a refusal or a load error gives, and the cautious policy.
- They check that the saved format stays the same, that earlier versions' files still load, and that a whole build that passes saves the same file as judging each size in turn.
- They compare generated runs, which may start from an old file, with a plain model, and check that `check_build` keeps overlapping jobs apart.
- The scripts in test/ run the example at the top, save and load 200,000 entries and 42,000 renames, and check that the compiler still refuses a policy that edits a history or writes a file. They also check that judging a whole build doesn't slow down as histories grow, and that loading takes time in line with the file's size.
- slow/new_user.sh follows the example from `stet new` on. It takes about a minute, so `stet test` doesn't run it.
