import io

// Times are in milliseconds. The job is measured at 7,000, and chosen and asked at 10,000.
fn look(at: Int, date: Int?) -> Look {
  checkpoint_modified = date.map(ms => Moment.from_ms(ms))
  Look { at: Moment.from_ms(at), age: 1h, processor_ms: 0, checkpoint_modified }
}

fn asked(measured_date: Int?, last_look: Look) -> SaveRequest {
  now = Moment.from_ms(10_000)
  var request = SaveRequest.new("saved", Progress.new(look(7000, measured_date)), now)
  request.update(last_look)
  request.note_sent(now)
  request
}

// Takes the checkpoint's dates at the measurement, just before the request, and after it.
fn is_new_save(measured: Int?, before: Int?, after: Int?) -> Bool {
  var request = asked(measured, look(10_000, before))
  request.update(look(11_000, after))
  request.has_saved()
}

test is_new_save {
  none, none, 10_500     => true
  5000, 5000, 10_500     => true
  5000, 5000, 8000       => true  // The disk rounds dates down.
  5000, 5000, 99_000     => true  // The server's clock is ahead.
  99_000, 99_000, 10_500 => true
  5000, 5000, 5000       => false
  5000, 5000, none       => false
  5000, 9999, 9999       => false  // It saved just before it was asked.
  none, none, 7999       => false  // An old checkpoint was put back.
  99_000, none, 99_000   => false
}

test "if the checkpoint gave no answer before the request, a save has to be dated after it" {
  last_look = each(
    Look { ..look(10_000, none), is_silent: true },
    Look { ..look(10_000, none), failure: io.error("saved", :denied) },
    look(8000, 5000),
  )

  var request = asked(5000, last_look)
  request.update(look(11_000, 9900))
  expect not request.has_saved()
  request.update(look(12_000, 9996))
  expect request.has_saved()
}

test "what a checkpoint first shows is no new save" {
  now = Moment.from_ms(10_000)
  var request = SaveRequest.new("saved", Progress.unexamined(look(7000, none)), now)
  request.note_sent(now)
  request.update(look(11_000, 99_000))
  expect not request.has_saved()
  request.update(look(12_000, 99_001))
  expect request.has_saved()
}
