import system { FakeLog, FakeStdout }

test "the demo shows each kind of answer" {
  var stdout = FakeStdout.new()
  code = with Console = edit stdout, Log = FakeLog.new() { main() }
  expect code == 0
  expect stdout.out.utf8_lossy().lines() == [
    "can't use K7OM2Z for hinges: the code differs from K70M1X in only 2 positions",
    "can't use T42PQ8 for hinges: the code differs from the retired code T42PQ9 in only 1 position",
    "K7OMlX: bolts",
    "K7QM1X: bolts, corrected to K70M1X",
    "?70R?W: washers, corrected to K70R5W",
    "K70???: please check whether it's K70M1X (bolts) or K70R5W (washers)",
    "T42PO9: the old label T42PQ9, which is no longer in use",
    "ZZZZZZ: not one of ours",
    "K70M1: the code has 5 symbols, not 6",
  ]
}
