fn stat_line(name: [u8], state: Str, threads: Int) -> List<u8> {
  concat([
    "2414 (",
    name,
    ") {state} 2388 2388 1521 0 -1 4227084 3236 6638 23 2 400 10 30 2 20 0 {threads} 0 29732 0\n",
  ])
}

test "a process can't disguise its figures with its name" (name: List<u8>) {
  expected = ProcessStat {
    id: ProcessId { pid: 2414, start_ticks: 29732 },
    parent_pid: 2388,
    own_ms: 4100,
    reaped_ms: 320,
    reaped_faults: 6638,
  }

  expect parse_stat(stat_line(name, "S", 1)) == expected
  expect parse_stat(stat_line("a) Z 1 (\n", "D", 1)) == expected
  expect expected.id.started_after_boot() == 297_320ms
}

test "a zombie has only exited once all its threads have" {
  expect parse_stat(stat_line("job", "Z", 1))?.state == State.exited
  expect parse_stat(stat_line("job", "Z", 2))?.state == State.main_thread_ended
  expect parse_stat(stat_line("job", "Z", 0))?.state == State.unsettled
  expect parse_stat(stat_line("job", "T", 2))?.state == State.running
}

test "a process can't disguise what it's doing with its name" {
  (state, activity) =
    each(("R", Activity.runnable), ("D", Activity.blocked), ("S", Activity.at_rest))
  expect parse_activity(stat_line("a) D (b) R", state, 1)) == activity
}

test "a flag tells a child that hasn't called exec" {
  expect parse_stat(stat_line("job", "S", 1).replace("4227084", "4227148"))?.has_execed == false
}

test "a cut or damaged line isn't read" {
  expect parse_stat(each("", "12 (job) S 1 2 3", "(job)")) is none
  expect parse_stat(stat_line("job", "S", 1).replace(" 400 ", " x ")) is none
}

test parse_bytes {
  "Pss: 755 kB\nPss_Anon:    116 kB\n", "Pss_Anon:"   => 118_784
  "Name:\tRssAnon: 9\nRssAnon:\t  2 kB\n", "RssAnon:" => 2048
  "Name:\tkthreadd\n", "RssAnon:"                     => none
}

test parse_alone_bytes {
  "Pss: 9 kB\nPss_Anon: 6 kB\nPrivate_Clean: 2 kB\nPrivate_Dirty: 5 kB\n" => 4096
  "Pss: 9 kB\nPss_Anon: 1 kB\nPrivate_Clean: 2 kB\nPrivate_Dirty: 0 kB\n" => 0
  "Pss: 9 kB\nPrivate_Clean: 2 kB\nPrivate_Dirty: 5 kB\n"                 => none
}

test "the start of the stack is read, unless Linux hides it" {
  line = stat_line("job", "S", 1)
  expect parse_stat(line.replace("\n", " 0 0 5 6 9000 0\n"))?.stack_start == 9000
  expect parse_stat(line.replace("\n", " 0 0 1 1 0 0\n"))?.stack_start is none
}

const smaps = """
  00003000-00008000 rw-p 00000000 fe:00 24     /data/VmFlags: Anonymous: 9
  Rss:                  16 kB
  Pss:                  13 kB
  Pss_Dirty:             8 kB
  Private_Clean:         4 kB
  Private_Dirty:         8 kB
  Anonymous:             4 kB
  VmFlags: rd wr mr mw me

  """

test "mappings are read whatever their files are called, and not if they're damaged" {
  expected = Mapping {
    resident_bytes: 16_384,
    anonymous_bytes: 4096,
    unshared_bytes: 12_288,
    share_bytes: 13_312,
  }

  count = each(0..3)
  expect parse_mappings(smaps.repeat(count)) == List.filled(count, expected)
  expect parse_mappings(smaps.replace(each("Rss:", "VmFlags: rd"), "x")) is none
}

fn status(users: Str, capabilities: Str = "0000000000000000") -> Text {
  "Name:\tjob\nUid:\t{users}\nCapEff:\t{capabilities}\n"
}

test "a process may be signaled by its own user, or with CAP_KILL" {
  ann = status("1000\t1000\t1000\t1000")
  expect can_signal(ann, ann) == true
  expect can_signal(ann, status("1000\t0\t0\t0")) == true
  expect can_signal(ann, status("0\t0\t1000\t0")) == true
  expect can_signal(ann, status("0\t1000\t0\t1000")) == false
  expect can_signal(status("7\t7\t7\t7", "0000000000000020"), ann) == true
  expect can_signal(status("0\t0\t0\t0", "000001ffffffffdf"), ann) == false
}
