fn victim_sizes(sizes: [Size], needed_bytes: Int) -> List<Int> {
  jobs = sizes.map(size => Reading { name: "job", memory_bytes: size, unsaved_ms: 0 })
  spare_in_order(jobs, needed_bytes).map(job => Int(job.memory_bytes))
}

test victim_sizes {
  [5, 3, 4], 7  => [3, 4]
  [3, 4, 5], 7  => [4, 5]
  [5, 3, 4], 12 => [5, 3, 4]
  [5, 0], 5     => [5]
  [5, 3], 0     => []
}

test "an hour at importance 3 is worth three hours at importance 1" {
  hour = Reading { name: "job", memory_bytes: 1, unsaved_ms: 3_600_000 }
  expect Reading { ..hour, importance: 3 }.cost() == 10_800_000 and hour.cost() == 3_600_000
}
