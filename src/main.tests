// These tests run the real main on a made-up /proc, in simulated time.
import json
import system { FakeLog, FakeStdout }
import tasks
import unix { FakeProcess, FakeStderr }
import ./operator {
  entry, events, protected, record_text, run_command, save_list, with_checkpoint, with_importance,
}
import ./workstation { Task, end, pause, put, save, signals_to }

with Fs, Disk, FileInfo, FileControl = workstation.new_disk(),
  Process, ProcessControl = FakeProcess { live_pids: [10, 20, 30, 40] },
  Stderr = FakeStderr {},
  Stdout = FakeStdout {},
  Log = FakeLog.new()

fn start_four_jobs(climate: Str = `"name": "climate", "pid": 10`) {
  put(Task { pid: 10, mib: 400, processor_seconds: 600_000 })
  put(Task { pid: 20, mib: 60, processor_seconds: 20 })
  put(Task { pid: 30, mib: 60, processor_seconds: 90 })
  put(Task { pid: 40, mib: 100 })
  build = with_importance(entry("build", 20), 2)
  save_list([climate, build, entry("tests", 30), protected(entry("database", 40))])
}

test "plan shows the readings, the choice and the alternatives, and signals nothing" {
  start_four_jobs()
  expect run_command("plan --jobs jobs.json --budget 500M") == 0
  expect Stdout.out.utf8_lossy() == """
    JOB       PID  MEMORY     UNSAVED WORK       IMPORTANCE  COST
    climate   10   400.0 MiB  166h40m (no save)  1           166h40m
    build     20   60.0 MiB   20.00s (no save)   2           40.00s
    tests     30   60.0 MiB   1m30s (no save)    1           1m30s
    database  40   100.0 MiB  0.00s (no save)    1           protected

    The jobs hold 620.0 MiB, and the budget is 500.0 MiB.
    Stop:     build, tests (frees 120.0 MiB, costs 2m10s)
    Rejected: climate (frees 400.0 MiB, costs 166h40m): it wastes more work

    """
  expect ProcessControl.signal_exact never called
}

test "a save_signal makes no difference to plan" {
  start_four_jobs()
  expect run_command("plan --jobs jobs.json --budget 500M") == 0
  plain = Stdout.out.utf8_lossy()
  fields = `20, "checkpoint": "saved", "save_signal": ` + each(`"USR1"`, `"USR2"`, "null")
  io.save("jobs.json", io.read_text("jobs.json").replace("20", fields))
  expect run_command("plan --jobs jobs.json --budget 500M") == 0
  expect Stdout.out.utf8_lossy() == plain.repeat(2) and ProcessControl.signal_exact never called
}

test "a budget needs a unit" {
  start_four_jobs()
  expect run_command("plan --jobs jobs.json --budget {each("48", "G", "-1G", "1.5X")}") == 2
  expect Budget.read("1.5G") == Budget { bytes: 3 << 29 }
}

test "a list with a mistake is refused" {
  put(Task { pid: 10 })
  (entries, complaint) = each(
    (`{"name": "a", "pid": 10, "protect": true}`, "protect"),
    (`{"name": "a", "pid": 10, "protected": true, "protected": false}`, "protected"),
    (`{"name": "a", "pid": 10}, {"name": "a", "pid": 11}`, "two jobs have the same name"),
    (`{"name": "a", "pid": 10}, {"name": "b", "pid": 10}`, "is part of"),
    (`{"name": "a", "pid": 1}`, "pid"),
    (`{"name": "a", "pid": 10, "importance": 0}`, "importance"),
    (`{"name": "a\n", "pid": 10}`, "must be printable"),
    (`{"name": "a", "pid": 10, "checkpoint": "c", "save_signal": "KILL"}`, "save_signal"),
    (`{"name": "a", "pid": 10, "checkpoint": "c", "save_signal": "usr1"}`, "save_signal"),
    (`{"name": "a", "pid": 10, "checkpoint": "c", "save_signal": 10}`, "save_signal"),
    (`{"name": "a", "pid": 10, "save_signal": "USR1"}`, "needs a checkpoint"),
  )
  io.save("jobs.json", "\{\"jobs\": [{entries}]}")
  expect run_command("plan --jobs jobs.json --budget 1G") == 2
  expect Log.lines.size == 1 and Log.lines[0].contains(complaint)
}

// Runs the guard while `scene` plays the jobs, and then ends those that are left.
fn watch_while(budget: Str, scene: concurrent fn() fails io.Error | json.Error) {
  (exit_code, _) = tasks.all(
    () => operator.watch("--budget {budget}"),
    () => {
      scene()
      for pid in [10, 20, 30, 40] { end(pid) }
    },
  )
  expect exit_code == 0
}

test "nothing more is chosen until the victims have exited, and then only if it's still needed" {
  start_four_jobs()
  watch_while("500M", () => {
    pause(2s)
    expect events() == ["chosen victims=build+tests"]
    end(20)
    put(Task { pid: 10, mib: 900, processor_seconds: 600_000 })
    pause(5s)
    put(Task { pid: 10, mib: 400, processor_seconds: 600_000 })
    end(30)
    pause(5s)
    expect events() == ["chosen victims=build+tests", "stopped victims=build+tests"]
      and signals_to(10) == []

    put(Task { pid: 10, mib: 401, processor_seconds: 600_000 })
    pause(2s)
  })

  expect events() == [
    "chosen victims=build+tests",
    "stopped victims=build+tests",
    "chosen victims=climate",
    "stopped victims=climate",
  ]
  expect signals_to(40) == []
}

test "a victim that Linux won't signal is on record, and isn't chosen again" {
  start_four_jobs()
  ProcessControl.signal_exact.answer_next(:failed(:denied))
  watch_while("600M", () => pause(5s))
  expect events() == [
    "chosen victims=build",
    "stopped victims=build survivors=build",
    "chosen victims=tests",
    "stopped victims=tests",
  ]
  expect record_text().count(`"survivors":["build"]`) == 1
  expect Stderr.bytes.utf8_lossy().lines().has("Linux wouldn't let the guard stop all of build")
  expect Stderr.bytes.contains("can't be signaled")
}

test "a job that has just saved is the cheapest to lose" {
  start_four_jobs(with_checkpoint(entry("climate", 10)))
  watch_while("700M", () => {
    pause(5s)
    save()
    pause(5s)
    put(Task { pid: 10, mib: 500, processor_seconds: 600_005 })
    pause(2s)
  })

  expect events() == ["chosen victims=climate", "stopped victims=climate"]
}

test "a save during another job's grace covers the work up to then" {
  start_four_jobs(with_checkpoint(entry("climate", 10)))
  watch_while("600M", () => {
    pause(2s)
    put(Task { pid: 10, mib: 400, processor_seconds: 600_500 })
    pause(2s)
    save()
    pause(1s)
    put(Task { pid: 10, mib: 460, processor_seconds: 600_503 })
    end(20)
    pause(3s)
  })

  expect events() == [
    "chosen victims=build",
    "stopped victims=build",
    "chosen victims=climate",
    "stopped victims=climate",
  ]
  expect record_text().contains(`"unsaved_ms":3000,"basis":"seen"`)
}

test "nothing is stopped while the protected job is over budget by itself" {
  start_four_jobs()
  watch_while("99M", () => pause(10s))
  expect events() == ["cannot_fit"]
  expect ProcessControl.signal_exact never called
}

test "the guard outlasts a /proc that it can't read, and a record that it can't write" {
  start_four_jobs()
  watch_while("620M", () => {
    pause(2s)
    io.save("/proc/40/stat", "")
    pause(5s)
    Fs.denied = ["records/decisions.jsonl"]
    put(Task { pid: 40, mib: 101 })
    pause(2s)
    expect signals_to(20) == [:term, :cont]
  })

  expect Stderr.bytes.utf8_lossy().lines().count(line => line.starts_with("can't measure")) == 1
  expect Stderr.bytes.contains(`"chosen":{"victims":["build"]`)
}

test "a second guard with the same records refuses to start" {
  start_four_jobs()
  watch_while("1G", () => {
    pause(2s)
    expect run_command(operator.watch_command("--budget 1M")) == 2
  })

  expect events() == [] and ProcessControl.signal_exact never called
}
