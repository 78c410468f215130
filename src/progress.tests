// The job starts at second 0.
fn look(second: Int, processor_ms: Size, saved_at: Int?) -> Look {
  Look {
    at: Moment.from_seconds(second),
    age: Duration.from_seconds(second),
    processor_ms,
    checkpoint_modified: saved_at.map(it => Moment.from_seconds(it)),
  }
}

fn unsaved_at_first_look(saved_at: Int?) -> (Size, Basis) {
  Progress.new(look(100, 8000, saved_at)).unsaved()
}

test unsaved_at_first_look {
  none      => (8000, :no_save)
  -50       => (8000, :no_save)
  0         => (8000, :no_save)
  75        => (2000, :estimated)
  100       => (0, :estimated)
  101       => (0, :estimated)
  9_000_000 => (8000, :no_save)
}

fn Progress.see(edit self, second: Int, processor_ms: Size, saved_at: Int?) -> (Size, Basis) {
  @update(look(second, processor_ms, saved_at))
  @unsaved()
}

test "work counts from the look before a save" {
  var progress = Progress.new(look(100, 8000, 75))
  expect progress.see(110, 9000, 75) == (3000, :estimated)
  expect progress.see(120, 9500, 115) == (500, :seen)
  expect progress.see(130, 9900, 115) == (900, :seen)
}

test "all the work is unsaved while the checkpoint is missing" {
  var progress = Progress.new(look(100, 8000, none))
  expect progress.see(110, 9000, 105) == (1000, :seen)
  expect progress.see(120, 9500, none) == (9500, :no_save)
  expect progress.see(130, 9900, 105) == (1900, :seen)
}

test "putting an old checkpoint back isn't a new save" {
  var progress = Progress.new(look(100, 8000, 99))
  expect progress.see(200, 16_000, 50) == (12_000, :estimated)
}

test "a checkpoint from the future doesn't become a save when its time comes" {
  var progress = Progress.new(look(100, 8000, 150))
  expect progress.see(150, 9000, 150) == (9000, :no_save)
}

// A pass can find a child both running and reaped, just as its script is about to mark a save.
test "a child that was counted twice before a save doesn't hide the work after it" {
  var progress = Progress.new(look(100, 8000, none))
  _ = progress.see(101, 16_000, none)
  _ = progress.see(102, 8000, 101)
  expect progress.see(110, 13_000, 101) == (5000, :seen)
}

fn silent_look(second: Int, processor_ms: Size) -> Look {
  Look { ..look(second, processor_ms, none), is_silent: true }
}

test "a save that was seen is still a seen one after a silence" {
  var progress = Progress.new(look(100, 8000, none))
  expect progress.see(110, 9000, 105) == (1000, :seen)
  progress.update(silent_look(120, 9500))
  expect progress.unsaved() == (9500, :no_save)
  expect progress.see(130, 9900, 105) == (1900, :seen)
}

test "a save during a silence is estimated, or dated before it if its date is in the future" {
  (saved_at, unsaved) = each((150, (4000, Basis.estimated)), (9_000_000, (8000, Basis.seen)))
  var progress = Progress.new(look(100, 8000, none))
  progress.update(silent_look(199, 15_900))
  expect progress.see(200, 16_000, saved_at) == unsaved
}

test "a date that changes to one in the future is a save" {
  var progress = Progress.new(look(100, 8000, 75))
  expect progress.see(110, 9000, 9_000_000) == (1000, :seen)
}
