import system { FakeLog, FakeStdout }

test "the demo prints the routes and what changed" {
  var stdout = FakeStdout.new()
  code = with Console = edit stdout, Log = FakeLog.new() { main() }
  expect code == 0
  expect stdout.out.utf8_lossy().lines() == [
    "Bo: Dock St, Elm Ave, Fen Way",
    "Eli: Cove Ln, Glen Rd",
    "Ann: Ash St, Bay Rd",
    "30 parcels stay with their driver",
    "Cove Ln moves from Ann to Eli",
    "Fen Way moves from Cy to Bo",
    "Ann's route split into Ann (16) and Eli (2)",
    "Bo's route merged Bo (14) and Cy (3)",
    "Cy retires",
  ]
}
