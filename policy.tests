import ./component { Component, Exception, SetAside }

fn review_of(size: Size) -> Review { Review { name: "app", size, budget: none, history: [] } }

test "a share of a size is rounded up" {
  expect review_of(0).percent_headroom(2) == :headroom(0)
  expect review_of(1).percent_headroom(2) == :headroom(1)
  expect review_of(100).percent_headroom(2) == :headroom(2)
  expect review_of(101).percent_headroom(2) == :headroom(3)
  expect review_of(Size.largest()).percent_headroom(100) == :headroom(Size.largest())
}

test "recent sizes are newest first, with flagged builds and without failed or set-aside ones" {
  var app = Component.new()
  _ = app.evaluate("b1", 100, :headroom(0))
  _ = app.evaluate("b2", 90, :headroom(0))
  _ = app.evaluate("b3", 500, :headroom(0))
  app.record_exception(Exception { person: "Ann", reason: "maps", limit: 200 })
  _ = app.evaluate("b4", 1, :suspicious("tiny"))
  app.set_aside(SetAside { build: "b5", size: 70, advice: :headroom(0) })
  review = Review { name: "app", size: 80, budget: app.budget, history: app.history }
  expect review.recent_sizes(0) == []
  expect review.recent_sizes(2) == [1, 90]
  expect review.recent_sizes(9) == [1, 90, 100]
}
