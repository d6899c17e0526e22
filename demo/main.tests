import system { FakeLog, FakeStdout }

test "the demo's budget tightens, survives a broken build, and rises once" {
  var stdout = FakeStdout.new()
  code = with Console = edit stdout, Log = FakeLog.new() { main() }
  expect code == 0
  expect stdout.out.utf8_lossy() == """
    first: 500,000 bytes, started, budget 505,000
    cleanup: 400,000 bytes, tightened, budget 404,000
    broken: 120 bytes, flagged, budget 404,000
      Look into this build: it's less than half of a recent size.
    mended: 401,000 bytes, held, budget 404,000
    maps: 450,000 bytes, exceeded, budget 404,000
    Ann allows up to 480,000 bytes.
    maps: 450,000 bytes, raised, budget 454,500
    fonts: 470,000 bytes, exceeded, budget 454,500

    """
}
