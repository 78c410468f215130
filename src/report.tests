test size_text {
  1023          => "1023 B"
  1024          => "1.0 KiB"
  (1 << 20) - 1 => "1.0 MiB"
  3 << 29       => "1.5 GiB"
  1 << 51       => "2048.0 TiB"
}

test time_text {
  0           => "0.00s"
  59_990      => "59.99s"
  65_000      => "1m05s"
  604_860_000 => "168h01m"
}
