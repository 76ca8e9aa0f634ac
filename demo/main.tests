import system { FakeStdout }

test "the demo prints the budget's outline, its true sum and its one doubt" {
  var stdout = FakeStdout.new()
  with Console = edit stdout { main() }
  expect stdout.out.utf8_lossy().lines() == [
    "    Salaries   5200.00",
    "    Benefits   1310.50",
    "  People       6510.50",
    "  Training        0.00 ?",
    "    Flights     830.33",
    "    Hotels      412.33",
    "  Travel       1242.67 ?",
    "  Rent          900.00",
    "All costs      8653.17",
    "The whole column adds up to 25059.50.",
    "The details add up to 8653.16.",
    "Training could just as well be under Travel.",
  ]
}
