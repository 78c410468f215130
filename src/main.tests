// These tests run the real main on a made-up /proc, in simulated time.
import system { FakeEnv, FakeLog, FakeStdout }
import unix { FakeProcess }
import ./workstation { Task, put }

with Fs, Disk, FileInfo, FileControl = workstation.new_disk(),
  Process, ProcessControl = FakeProcess.new(),
  Env = FakeEnv { vars: Map(), arguments: [] },
  Stdout = FakeStdout {},
  Log = FakeLog.new()

fn run(arguments: Str) -> u8 {
  Env.arguments = arguments.words().map(word => copy word)
  main()
}

fn start_four_jobs() {
  put(Task { pid: 10, mib: 400, processor_seconds: 600_000 })
  put(Task { pid: 20, mib: 60, processor_seconds: 20 })
  put(Task { pid: 30, mib: 60, processor_seconds: 90 })
  put(Task { pid: 40, mib: 100 })
  io.save(
    "jobs.json",
    """
      \{"jobs": [
        \{"name": "climate", "pid": 10},
        \{"name": "build", "pid": 20, "importance": 2},
        \{"name": "tests", "pid": 30},
        \{"name": "database", "pid": 40, "protected": true}
      ]}
      """,
  )
}

test "plan shows the readings, the choice and the alternatives, and signals nothing" {
  start_four_jobs()
  expect run("plan --jobs jobs.json --budget 500M") == 0
  expect Stdout.out.utf8_lossy() == """
    JOB       PID  MEMORY     UNSAVED WORK       IMPORTANCE  COST
    climate   10   400.0 MiB  166h40m (no save)  1           166h40m
    build     20   60.0 MiB   20.00s (no save)   2           40.00s
    tests     30   60.0 MiB   1m30s (no save)    1           1m30s
    database  40   100.0 MiB  0.00s (no save)    1           protected

    The jobs hold 620.0 MiB, and the budget is 500.0 MiB.
    Stop:     build, tests (frees 120.0 MiB, costs 2m10s)
    Rejected: climate (frees 400.0 MiB, costs 166h40m): it wastes more work

    """
  expect ProcessControl.signal_exact never called
}

test "a budget needs a unit" {
  start_four_jobs()
  expect run("plan --jobs jobs.json --budget {each("48", "G", "-1G", "1.5X")}") == 2
  expect Budget.read("1.5G") == Budget { bytes: 3 << 29 }
}

test "a list with a mistake is refused" {
  put(Task { pid: 10 })
  (entries, complaint) = each(
    (`{"name": "a", "pid": 10, "protect": true}`, "protect"),
    (`{"name": "a", "pid": 10, "protected": true, "protected": false}`, "protected"),
    (`{"name": "a", "pid": 10}, {"name": "a", "pid": 11}`, "two jobs have the same name"),
    (`{"name": "a", "pid": 10}, {"name": "b", "pid": 10}`, "is part of"),
    (`{"name": "a", "pid": 1}`, "pid"),
    (`{"name": "a", "pid": 10, "importance": 0}`, "importance"),
    (`{"name": "a\n", "pid": 10}`, "must be printable"),
  )
  io.save("jobs.json", "\{\"jobs\": [{entries}]}")
  expect run("plan --jobs jobs.json --budget 1G") == 2
  expect Log.lines.size == 1 and Log.lines[0].contains(complaint)
}
