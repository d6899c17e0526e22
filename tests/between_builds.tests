// README.md's way to keep budgets between builds, with several jobs at once.

import file_details
import io
import ratchet { Budgets }
import system { FakeDisk }
import tasks

with Fs, Disk, FileInfo, FileControl = FakeDisk.new()

// Tasks share one working folder, so `folder` stands for the one that a job runs in.
fn check_build(folder: Path, build: Str, sizes: Map<Text, Size>) -> Bool {
  _lock = io.lock("{folder}/")
  var budgets = Budgets.from_json(io.read("{folder}/budgets.json")), all_passed = true
  for name, size in sizes {
    if not budgets.evaluate(name, build, size).passed() { all_passed = false }
  }

  io.save("{folder}/budgets.json", budgets.to_json())
  all_passed
}

fn check_web(folder: Path, size: Size) -> Bool {
  check_build(folder, "b{size}", Map.of_pairs([("web", size)]))
}

// Runs three jobs at once, one in each folder. The first saves space, and the last is too large.
fn expect_nothing_lost(folders: [Path; 3]) {
  io.save("budgets.json", Budgets.new().to_json())
  expect check_web(".", 1000)
  jobs = [(folders[0], 500), (folders[1], 1000), (folders[2], 2000)]
  passed = simulate(only: [], () => tasks.map(jobs, ((folder, size)) => check_web(folder, size)))

  budgets = Budgets.from_json(io.read("budgets.json"))
  sizes = budgets.history("web").filter_map(entry => {
    if entry is :evaluated(evaluation) { evaluation.size } else { none }
  })

  expect sizes.sorted() == [500, 1000, 1000, 2000]
  expect budgets.budget("web") == 510

  // The second job passes only if it came before the first one's savings.
  came_first = sizes.filter(size => size != 2000) == [1000, 1000, 500]
  expect passed == [true, came_first, false]
}

test "jobs that overlap lose no entry and no savings" { expect_nothing_lost([".", ".", "."]) }

test "jobs in their own folders, which link to one file, lose no entry and no savings" {
  folders: [Path; 3] = ["a", "b", "c"]
  for folder in folders {
    io.make_folders(folder)
    file_details.make_symlink("../budgets.json", "{folder}/budgets.json")
  }

  expect_nothing_lost(folders)
}
