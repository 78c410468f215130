// Holds messages for standard error until they can be written, so that a reader that has stalled
// holds up nothing else.
import exec
import net
import system { LogLevel, LogRecord }
import tasks
import unix

// Memory may be short, so messages are dropped while this much is waiting.
const max_waiting_bytes = 1 << 20

pub type Backlog {
  waiting: List<u8> = [],
  dropped_count: Int = 0,
  is_closed: Bool = false,
  changed: tasks.Notify,
}

// It's locked so that io.append_lines can log from inside cores.without_blocking.
pub locked port Outbox = Backlog { add, close, collect }

pub fn Backlog.new(changed: tasks.Notify) -> Backlog { Backlog { changed } }

fn Backlog.add(edit self, message: [u8]) {
  if @waiting.size < max_waiting_bytes { @waiting.extend(message) } else { @dropped_count += 1 }
  @changed.wake_all()
}

fn Backlog.close(edit self) {
  @is_closed = true
  @changed.wake_all()
}

// Takes all that's waiting. Returns none if there's nothing yet, and no bytes once it has ended.
fn Backlog.collect(edit self) -> List<u8>? {
  if @waiting.is_empty() and not @is_closed { return none }
  dropped_count = replace(edit @dropped_count, 0)
  if dropped_count > 0 {
    @waiting.extend("dropped {dropped_count} more, since these messages weren't being read\n")
  }

  replace(edit @waiting, [])
}

// Returns once the outbox is closed, and all of it is written.
pub fn deliver(changed: tasks.Notify) {
  stream = Exec.standard_stream(:error)
  while changed.wait_for_item(() => Outbox.collect()) is :ok(bytes) and not bytes.is_empty() {
    match stream {
      :ok(conn) => _ = Net.write(conn, bytes)
      :failed(_) => _ = Stderr.write(bytes)  // This can block every task, so it's a last resort.
    }
  }
}

// Sends what's logged or printed to the outbox, even by a library.
pub data Diversion {}

pub Diversion is Log {
  fn line(self, line: LogLine) { Outbox.add("{line}\n") }

  fn record(self, record: LogRecord) { Outbox.add("{record}\n") }

  fn is_enabled(self, _level: LogLevel) -> Bool { true }
}

pub Diversion is Stderr {
  fn write(self, bytes: [u8]) -> Stderr.write {
    Outbox.add(bytes)
    :done
  }
}
