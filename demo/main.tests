import system { FakeStdout }

test "each place gets its own answer" {
  var stdout = FakeStdout.new()
  with Console = edit stdout { main() }
  expect stdout.out.utf8_lossy().lines() == [
    "Madrid: accurate to 1200 mm",
    "  ED50 -> ETRS89 by spain-grid (200 mm)",
    "  ETRS89 -> WGS84 by null-shift (1000 mm)",
    "Paris: accurate to 10000 mm",
    "  ED50 -> WGS84 by europe-mean (10000 mm)",
    "Dakar: no chain",
    "  rejected ED50 -> WGS84 by europe-mean (10000 mm): the point is southwest of its area of use, "
      + "34°N to 72°N and 11°W to 32°E",
    "  rejected ED50 -> ETRS89 by spain-grid (200 mm): the point is southwest of its area of use, "
      + "35.8°N to 43.8°N and 9.4°W to 3.4°E",
  ]
}
