// README.md's way to keep budgets between builds, with several jobs at once.

import file_details
import io
import ratchet { Budgets, Report }
import sim
import system { FakeDisk }
import tasks

with Fs, Disk, FileInfo, FileControl = FakeDisk.new()

data MissingBudgets {}

fn check_build(file: Path, build: Str, sizes: Map<Text, Size>) -> Report {
  var report: Report? = none
  io.update(file, saved => {
    // This closure runs again if something else changes the file meanwhile.
    var budgets = Budgets.from_json(saved else fail MissingBudgets {})
    report = budgets.evaluate_build(build, sizes)
    budgets.to_json().into_bytes()
  })

  report else panic("an update that succeeds has run its closure")
}

fn check_web(folder: Path, size: Size) -> Bool {
  check_build("{folder}/budgets.json", "b{size}", Map.of_pairs([("web", size)])).passed
}

fn built_sizes(budgets: Budgets) -> List<Size> {
  budgets.history("web").filter_map(entry => {
    if entry is :evaluated(evaluation) { evaluation.size } else { none }
  })
}

// Runs three jobs at once, one in each folder. The first saves space, and the last is too large.
fn expect_nothing_lost(folders: [Path; 3]) {
  io.save_new("budgets.json", Budgets.new().to_json())
  expect check_web(".", 1000)
  jobs = [(folders[0], 500), (folders[1], 1000), (folders[2], 2000)]
  passed = simulate(only: [], () => tasks.map(jobs, ((folder, size)) => check_web(folder, size)))

  budgets = Budgets.from_json(io.read("budgets.json"))
  sizes = built_sizes(budgets)
  expect sizes.sorted() == [500, 1000, 1000, 2000]
  expect budgets.budget("web") == 510

  // The second job passes only if it came before the first one's savings.
  came_first = sizes.filter(size => size != 2000) == [1000, 1000, 500]
  expect passed == [true, came_first, false]
}

test "jobs that overlap lose no entry and no savings" { expect_nothing_lost([".", ".", "."]) }

test "jobs in their own folders, which link to one file, lose no entry and no savings" {
  folders: [Path; 3] = ["a", "b", "c"]
  for folder in folders {
    io.make_folders(folder)
    file_details.make_symlink("../budgets.json", "{folder}/budgets.json")
  }

  expect_nothing_lost(folders)
}

test "a job that fails holds back only its own savings, whichever job comes first" {
  io.save_new("budgets.json", Budgets.new().to_json())
  jobs: List<(Size, Size)> = [(1000, 2000), (600, 2400), (1000, 1500)]
  builds = jobs.map(((web, cli)) => Map<Text, Size>.of_pairs([("web", web), ("cli", cli)]))
  expect check_build("budgets.json", "b1", builds[0]).passed
  passed = simulate(only: [], () => {
    tasks.map(builds[1..], sizes => check_build("budgets.json", "b2", sizes).passed)
  })

  budgets = Budgets.from_json(io.read("budgets.json"))
  expect passed == [false, true]
  expect budgets.budget("web") == 1020 and budgets.budget("cli") == 1530
  expect budgets.history("web").size == 3 and budgets.history("cli").size == 3
}

test "a missing file is an error, and not a fresh start" {
  expect check_web(".", 1000) fails MissingBudgets {}
  expect not io.exists("budgets.json")
}

test "a job that gives an answer has saved its build, even on a disk that fails" {
  io.save_new("budgets.json", Budgets.new().to_json())
  expect check_web(".", 1000)
  answered = simulate(() => tasks.map([500, 2000], size => {
    _ = check_web(".", size) catch _ { return none }
    some(size)
  }))

  Disk.restart(Sim.below(9))
  budgets = Budgets.from_json(io.read("budgets.json"))
  sizes = built_sizes(budgets)
  expect sizes.first() == 1000
  for size in answered.filter_map(size => size) { expect sizes.count(built => built == size) == 1 }
  expect budgets.budget("web") == if sizes.has(500) { 510 } else { 1020 }
}
