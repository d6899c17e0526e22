// README.md's way to keep budgets between builds, with several jobs at once.

import io
import ratchet { Budgets }
import system { FakeDisk }
import tasks

with Fs, Disk, FileInfo, FileControl = FakeDisk.new()

fn check_build(build: Str, sizes: Map<Text, Size>) -> Bool {
  _lock = io.lock("./")
  var budgets = Budgets.from_json(io.read("budgets.json")), all_passed = true
  for name, size in sizes {
    if not budgets.evaluate(name, build, size).passed() { all_passed = false }
  }

  io.save("budgets.json", budgets.to_json())
  all_passed
}

fn check_web(size: Size) -> Bool { check_build("b{size}", Map.of_pairs([("web", size)])) }

test "jobs that overlap lose no entry and no savings" {
  io.save("budgets.json", Budgets.new().to_json())
  expect check_web(1000)
  passed = simulate(only: [], () => tasks.map([500, 1000, 2000], size => check_web(size)))

  budgets = Budgets.from_json(io.read("budgets.json"))
  sizes = budgets.history("web").filter_map(entry => {
    if entry is :evaluated(evaluation) { evaluation.size } else { none }
  })

  expect sizes.sorted() == [500, 1000, 1000, 2000]
  expect budgets.budget("web") == 510

  // The second job passes only if it came before the first one's savings.
  came_first = sizes.filter(size => size != 2000) == [1000, 1000, 500]
  expect passed == [true, came_first, false]
}
