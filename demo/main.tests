import system { FakeLog, FakeStdout }

test "the demo's dishes keep their notes, and its bad edit is refused" {
  var stdout = FakeStdout.new()
  code = with Console = edit stdout, Log = FakeLog.new() { main() }
  expect code == 0

  printed = stdout.out.utf8_lossy()
  expect printed.contains(`"baht": 65, "in_stock": true, "note": "ถั่วแยกใส่ถุง"`)
  expect printed.contains("/dishes/1/price/baht wouldn't pass a filter")
}
