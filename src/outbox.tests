type Step = say(Text) | collect

test "every message comes out once and in order, whenever they're collected" (steps: List<Step>) {
  var backlog = Backlog.new(tasks.Notify.new()), said = List<u8>(), written = List<u8>()
  for step in steps {
    match step {
      :say(message) => {
        backlog.add(message)
        said.extend(message)
      }
      :collect => if backlog.collect() is some(bytes) {
        expect not bytes.is_empty()
        written.append(bytes)
      }
    }
  }

  backlog.close()
  written.append(backlog.collect() else panic("it's closed"))
  expect written == said and backlog.collect()?.size == 0
}

test "a full backlog drops messages, says so, and then takes more" {
  var backlog = Backlog.new(tasks.Notify.new())
  long = "x".repeat(max_waiting_bytes)
  for message in [long, "a", "b"] { backlog.add(message) }
  expect backlog.collect()?.utf8_lossy()
    == "{long}dropped 2 more, since these messages weren't being read\n"
  backlog.add("c")
  expect backlog.collect()?.utf8_lossy() == "c"
}
