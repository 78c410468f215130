// Parses the files that Linux keeps for each process in /proc. See proc(5).
const ms_per_tick = 10  // Linux reports times in hundredths of a second, whatever its own timer.
const cap_kill = 1 << 5
const sigchld = 1 << 16           // its bit in a set of signals
const forked_without_exec = 0x40  // PF_FORKNOEXEC

// Names one process, even after its pid has been reused.
pub data ProcessId { pid: Int, start_ticks: Int }

pub type State =
  | running
  | main_thread_ended  // It looks like a zombie, but has other threads that may hold its memory.
  | exited             // It's a zombie, which has freed its memory and awaits its parent.
  | unsettled          // Linux discarded its main thread during the read, at a reaping or an exec.

pub data ProcessStat {
  id: ProcessId,
  parent_pid: Int,
  state: State = :running,
  has_execed: Bool = true,
  own_ms: Size = 0,             // the processor time of all its threads
  reaped_ms: Size = 0,          // the processor time of the children that it has waited for
  reaped_faults: Int = 0,       // their page faults, of which even the briefest child has some
  ignores_exits: Bool = false,  // It ignores SIGCHLD, so it never gets its children's time.

  // Where exec put its stack, which a fork inherits. Linux hides it from other users.
  stack_start: Int? = none,
}

pub fn ProcessId.started_after_boot(self) -> Duration {
  Duration.from_ms(@start_ticks) * ms_per_tick
}

// Reads /proc/PID/stat. The name, in parentheses, may hold any bytes, even ") ".
pub fn parse_stat(contents: [u8]) -> ProcessStat? {
  pid = try contents.cut(' ').0.to_int()
  fields = (try contents.cut_last(')').1).words().list()
  if fields.size < 20 { return none }

  is_zombie = fields[0] == "Z" or fields[0] == "X"
  thread_count = try fields[17].to_int()
  ProcessStat {
    id: ProcessId { pid, start_ticks: try fields[19].to_int() },
    parent_pid: try fields[1].to_int(),
    state: if thread_count == 0 {
      :unsettled
    } else if not is_zombie {
      :running
    } else if thread_count > 1 {
      :main_thread_ended
    } else {
      :exited
    },
    has_execed: ((try fields[6].to_int()) & forked_without_exec) == 0,
    own_ms: try processor_ms(fields[11], fields[12]),
    reaped_ms: try processor_ms(fields[13], fields[14]),
    reaped_faults: try fields[8].to_int(),
    ignores_exits: fields.get(30)?.to_int() is some(ignored) and (ignored & sigchld) != 0,
    stack_start: if fields.get(25)?.to_int() is some(address) and address != 0 {
      address
    } else {
      none
    },
  }
}

pub type Activity =
  | runnable
  | blocked  // It's in a wait that most signals can't interrupt.
  | at_rest  // It's asleep or stopped.
  | ended

// Reads what a thread is doing from /proc/PID/task/TID/stat.
pub fn parse_activity(contents: [u8]) -> Activity {
  state = contents.cut_last(')').1 else return :at_rest
  if state.starts_with(" R") { return :runnable }
  if state.starts_with(" Z") or state.starts_with(" X") { return :ended }
  if state.starts_with(" D") { :blocked } else { :at_rest }
}

fn processor_ms(user_ticks: [u8], system_ticks: [u8]) -> Size? {
  ticks = try (try user_ticks.to_int()).checked_add(try system_ticks.to_int())
  Size.of(try ticks.checked_mul(ms_per_tick))
}

// Finds a word on a line such as "RssAnon:  116 kB", where word 0 is the label.
fn word_of(contents: [u8], label: Str, index: Size) -> [u8]? {
  line = try contents.split('\n').first_where(it => it.starts_with(label))
  line.words().get(index)
}

// Reads an amount of memory from /proc/PID/status, smaps or smaps_rollup.
pub fn parse_bytes(contents: [u8], label: Str) -> Size? {
  kib = try (try word_of(contents, label, 1)).to_int()
  Size.of(try kib.checked_mul(1024))
}

// Reads the fewest anonymous bytes that a process holds alone from /proc/PID/smaps_rollup. Its
// unshared pages include those of files, but each of those is also in its share of files in full.
pub fn parse_alone_bytes(rollup: [u8]) -> Size? {
  unshared =
    (try parse_bytes(rollup, "Private_Clean:")) + (try parse_bytes(rollup, "Private_Dirty:"))
  file_share = (try parse_bytes(rollup, "Pss:")) - (try parse_bytes(rollup, "Pss_Anon:"))
  Size.of(max(unshared - file_share, 0))
}

// A range of addresses in /proc/PID/smaps. That of a file has anonymous pages too, where the
// process has written to a private copy.
pub data Mapping {
  resident_bytes: Size,
  anonymous_bytes: Size,
  unshared_bytes: Size,  // the pages of either kind that nothing else maps
  share_bytes: Size,     // with each page split among its holders, rounded down to a KiB
}

// Each mapping's lines end with its VmFlags.
pub fn parse_mappings(smaps: [u8]) -> List<Mapping>? {
  var mappings = List<Mapping>(), rest: [u8] = smaps
  while rest.cut_bytes("\nVmFlags:") is (lines, some(after)) {
    clean = try parse_bytes(lines, "Private_Clean:")
    dirty = try parse_bytes(lines, "Private_Dirty:")
    mappings.push(Mapping {
      resident_bytes: try parse_bytes(lines, "Rss:"),
      anonymous_bytes: try parse_bytes(lines, "Anonymous:"),
      unshared_bytes: try Size.of(clean + dirty),
      share_bytes: try parse_bytes(lines, "Pss:"),
    })

    rest = try after.cut('\n').1
  }

  if rest.is_empty() { mappings } else { none }
}

// The rule of kill(2), applied to the /proc/PID/status of two processes.
pub fn can_signal(sender: [u8], target: [u8]) -> Bool? {
  capabilities = try (try word_of(sender, "CapEff:", 1)).parse_digits(16)
  real_and_effective = [try word_of(sender, "Uid:", 1), try word_of(sender, "Uid:", 2)]
  real_and_saved = [try word_of(target, "Uid:", 1), try word_of(target, "Uid:", 3)]
  (capabilities & cap_kill) != 0 or real_and_effective.any(user => real_and_saved.has(user))
}
