import ./victims { Reading }

test size_text {
  1023          => "1023 B"
  1024          => "1.0 KiB"
  (1 << 20) - 1 => "1.0 MiB"
  3 << 29       => "1.5 GiB"
  1 << 51       => "2048.0 TiB"
}

test time_text {
  0           => "0.00s"
  59_990      => "59.99s"
  65_000      => "1m05s"
  604_860_000 => "168h01m"
}

test "a choice comes with a warning if its search was cut short, and only then" {
  readings = [
    Reading { name: "a", memory_bytes: 6, unsaved_ms: 6 },
    Reading { name: "b", memory_bytes: 5, unsaved_ms: 6 },
    Reading { name: "c", memory_bytes: 10, unsaved_ms: 11 },
  ]
  measured = readings.map(reading => Measurement { reading, pid: 7, basis: :no_save })
  effort: Size = each(0, 100)
  text = describe(measured, 11, choice.decide(readings, 11, effort))
  expect text.ends_with("so a cheaper set may exist.\n") == (effort == 0)
}
