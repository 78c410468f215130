// These tests run the real main with --follow, on a made-up /proc and in simulated time.
import io
import json
import system { FakeLog, FakeStdout }
import unix { FakeProcess, FakeStderr }
import ./operator { events, protected, record_text, save_list, saving }
import ./workstation { Task, end, pause, put, save, signals_to }

with Fs, Disk, FileInfo, FileControl = workstation.new_disk(),
  Process, ProcessControl = FakeProcess { live_pids: [10, 20, 21, 30] },
  Stderr = FakeStderr {},
  Stdout = FakeStdout {},
  Log = FakeLog.new()

// An entry's fields, without its braces.
const week = `"name": "week", "pid": 10`
const leak = `"name": "leak", "pid": 20`
const other = `"name": "other", "pid": 30`

fn grow_leak() { put(Task { pid: 20, mib: 150, processor_seconds: 1 }) }

// Runs the guard until `scene` ends. The jobs fit until the leak grows, and ignore SIGTERM.
fn follow(entries: [Text], scene: concurrent fn() fails io.Error | json.Error) {
  put(Task { pid: 10, mib: 100, processor_seconds: 600_000 })
  put(Task { pid: 20, mib: 1, processor_seconds: 1 })
  save_list(entries)
  operator.run_during(() => operator.watch("--follow --budget 200M --grace 6s"), 500ms, scene)
}

test "the guard takes up new jobs, and outlasts them all" {
  follow([], () => {
    save_list([week])
    pause(3s)
    grow_leak()
    pause(3s)
    save_list([week, leak])
    pause(3s)
    expect signals_to(20) == [:term, :cont] and signals_to(10) == []
    for pid in [10, 20] { end(pid) }
    pause(3s)
    expect events() == [
      "list_changed added=week",
      "list_changed added=leak",
      "chosen victims=leak",
      "stopped victims=leak",
    ]
  })
}

test "a job that the list has come to protect isn't chosen" {
  follow([week, leak], () => {
    save_list([leak, week])
    pause(3s)
    save_list([protected(leak), week])
    grow_leak()
    pause(3s)
    expect events() == ["list_changed changed=leak", "chosen victims=week"]
  })
}

test "a job that the list has dropped doesn't count" {
  follow([week, leak], () => {
    save_list([week])
    grow_leak()
    pause(3s)
    expect events() == ["list_changed removed=leak"]
  })
}

test "a bad list is refused once for each reason, and the last good one stays in force" {
  follow([week, leak], () => {
    io.save("jobs.json", `{"jobs": [`)
    pause(3s)
    io.remove("jobs.json")
    pause(3s)
    save_list([week, protected(leak), `"name": "twin", "pid": 10`])
    pause(3s)
    grow_leak()
    pause(3s)
    expect events() == ["list_refused", "list_refused", "list_refused", "chosen victims=leak"]
    for reason in ["ends too soon", "no such file", "shares a process"] {
      expect record_text().count(reason) == 1
      expect Stderr.bytes.utf8_lossy().count(reason) == 1
    }
  })
}

test "a reason that comes back after a good list is reported again" {
  follow([week], () => {
    for _ in 0..2 {
      io.remove("jobs.json")
      pause(3s)
      save_list([week])
      pause(3s)
    }

    expect events() == ["list_refused", "list_refused"]
  })
}

test "a refused list is tried again, though it hasn't been saved since" {
  follow([leak], () => {
    put(Task { pid: 21, parent_pid: 20 })
    save_list([leak, `"name": "child", "pid": 21`])
    pause(3s)
    end(21)
    pause(3s)
    expect events() == ["list_refused", "list_changed added=child"]
    expect Stderr.bytes.utf8_lossy().count("isn't running") == 1
  })
}

// Returns half a second into the grace of 6 seconds.
fn have_leak_chosen() {
  grow_leak()
  while signals_to(20).is_empty() { pause(10ms) }
  pause(500ms)
}

test "a victim that the list protects is waited for until the grace ends, and not killed" {
  follow([week, leak], () => {
    have_leak_chosen()
    save_list([week, protected(leak)])
    pause(5s)
    expect events() == ["chosen victims=leak", "list_changed changed=leak"]
    pause(3s)
    expect events()[2..] == ["stopped victims=leak spared=leak", "chosen victims=week"]
    expect signals_to(20) == [:term, :cont]
  })
}

test "a victim stays spared, whatever later lists say, and its exit ends the stop" {
  rescue = each(protected(leak), `"name": "renamed", "pid": 20`, `"name": "leak", "pid": 30`)
  follow([week, leak], () => {
    put(Task { pid: 30 })
    have_leak_chosen()
    save_list([week, rescue])
    pause(1s)
    save_list([week, leak])
    pause(1s)
    expect events().size == 3
    end(20)
    pause(500ms)
    expect events()[3..] == ["stopped victims=leak spared=leak"]
  })
}

// Adds the other job. Then both that and the leak have to go, to make room for the protected job.
fn have_two_chosen(first: Str = leak) {
  put(Task { pid: 30, mib: 1 })
  save_list([protected(week), first, other])
  pause(2s)
  put(Task { pid: 10, mib: 200 })
  while signals_to(20).is_empty() { pause(10ms) }
  pause(500ms)
}

test "a victim that's dropped late in the grace is spared, and the other is killed" {
  follow([protected(week), leak], () => {
    have_two_chosen()
    put(Task { pid: 21, parent_pid: 20 })
    pause(4s)
    put(Task { pid: 21, parent_pid: 30 })  // The other victim adopts its orphan.
    save_list([protected(week), other])
    pause(2s)
    expect events()[1..] == ["chosen victims=leak+other", "list_changed removed=leak"]
    end(30)
    pause(500ms)
    expect events()[3..] == ["stopped victims=leak+other killed=other spared=leak"]
    expect signals_to(20) == [:term, :cont] and signals_to(21) == []
  })
}

test "a new job isn't taken for the victim whose name it has, even if that one has exited" {
  has_exited = each(false, true)
  follow([protected(week), leak], () => {
    have_two_chosen()
    if has_exited { end(20) }
    put(Task { pid: 21 })
    save_list([protected(week), other, `"name": "leak", "pid": 21`])
    pause(7s)
    end(30)
    pause(500ms)
    spared = if has_exited { "" } else { " spared=leak" }
    expect events()[2..]
      == ["list_changed added=leak removed=leak", "stopped victims=leak+other killed=other{spared}"]
    expect signals_to(21) == []
  })
}

test "from the first SIGKILL, a change waits until the stop is over" {
  follow([week, leak], () => {
    have_leak_chosen()
    pause(6s)
    save_list([week, protected(leak)])
    pause(3s)
    expect events() == ["chosen victims=leak"]
    end(20)
    pause(2s)
    expect events()[1..] == ["stopped victims=leak killed=leak", "list_changed changed=leak"]
    expect record_text().contains(`"survivors":[],"spared":[]}`)
  })
}

test "only the listed process is asked to save, and all of them get SIGTERM once it has" {
  (signal, kind) = each(("USR1", unix.SignalKind.usr1), ("USR2", unix.SignalKind.usr2))
  follow([week, saving(leak, signal)], () => {
    put(Task { pid: 21, parent_pid: 20 })
    have_leak_chosen()
    pause(2s)
    expect signals_to(20) == [kind, :cont] and signals_to(21) == [:cont]
    if each(false, true) { io.save("/proc/10/stat", "") }  // Then /proc can't be read.
    for _ in 0..2 {
      save()
      pause(500ms)
      expect signals_to(20) == [kind, :cont, :term, :cont]
      expect signals_to(21) == [:cont, :term, :cont]
    }
  })
}

test "a victim that doesn't save gets no SIGTERM, and puts off no other signal" {
  follow([protected(week), leak], () => {
    save()
    have_two_chosen(saving(leak))
    pause(5s)
    expect signals_to(20) == [:usr1, :cont] and signals_to(30) == [:term, :cont]
    pause(1s)
    expect signals_to(20).has(:kill) and signals_to(30).has(:kill)
    save()
    pause(1s)
    expect signals_to(20)[2..].all(it => it is :kill)
  })
}

test "nobody is asked to save in place of a listed process that has exited" {
  follow([week, saving(leak)], () => {
    put(Task { pid: 21, parent_pid: 20 })
    pause(2s)
    put(Task { pid: 20, start_ticks: 5 })
    put(Task { pid: 21, mib: 150 })
    pause(2s)
    expect signals_to(21) == [:cont, :term, :cont]
    save()
    pause(500ms)
    expect signals_to(20) == [] and signals_to(21) == [:cont, :term, :cont]
    end(21)
    pause(500ms)
    expect record_text().contains(`"saved":[]`)
  })
}

test "a save is still awaited if the listed process exits after the request" {
  follow([week, saving(leak)], () => {
    put(Task { pid: 21, parent_pid: 20 })
    have_leak_chosen()
    end(20)
    pause(2s)
    expect signals_to(21) == [:cont]
    save()
    pause(500ms)
    end(21)
    pause(500ms)
    expect signals_to(21) == [:cont, :term, :cont]
    expect events()[1] == "stopped victims=leak saved=leak"
  })
}

test "a victim that saves and exits at once is on record as saved, even after SIGKILL" {
  (delay, killed) = each((1s, ""), (6s, " killed=leak"))
  follow([week, saving(leak)], () => {
    have_leak_chosen()
    pause(delay)
    save()
    end(20)
    pause(500ms)
    expect events() == ["chosen victims=leak", "stopped victims=leak{killed} saved=leak"]

    put(Task { pid: 10, mib: 300 })
    pause(2s)
    end(10)
    pause(500ms)
    expect events().size == 4 and record_text().count(`"saved"`) == 1
  })
}

test "a checkpoint that's touched well after its victim's exit isn't that victim's save" {
  follow([protected(week), leak], () => {
    have_two_chosen(saving(leak))
    end(20)
    pause(1s)
    save()
    end(30)
    pause(500ms)
    expect events()[2..] == ["stopped victims=leak+other"]
  })
}

test "a spared victim that saves gets no SIGTERM, and is on record as saved" {
  rescue = each(protected(saving(leak)), saving(`"name": "renamed", "pid": 20`), other)
  follow([week, saving(leak)], () => {
    have_leak_chosen()
    save_list([week, rescue])
    pause(1s)
    save()
    pause(1s)
    end(20)
    pause(500ms)
    expect events()[2..] == ["stopped victims=leak spared=leak saved=leak"]
    expect signals_to(20) == [:usr1, :cont]
  })
}

test "a request that fails isn't repeated, and is followed by SIGTERM and SIGKILL as usual" {
  reason = each(system.FsError.other, :missing, :denied)
  follow([week, saving(leak)], () => {
    put(Task { pid: 21, parent_pid: 20 })
    ProcessControl.signal_exact.answer_next(:failed(reason))
    have_leak_chosen()
    expect signals_to(21) == [:cont, :term, :cont]
    save()
    pause(5s)
    expect signals_to(20) == [:usr1, :cont, :term, :cont]
    pause(1s)
    for pid in [20, 21] { end(pid) }
    pause(500ms)
    expect events()[1] == "stopped victims=leak killed=leak"
    expect record_text().contains(`"saved":[]`)
  })
}

test "a save_signal that's added during a stop counts from the next choice" {
  follow([week, leak], () => {
    have_leak_chosen()
    save_list([saving(week), saving(leak)])
    pause(1s)
    put(Task { pid: 10, mib: 300 })
    end(20)
    pause(2s)
    expect signals_to(20) == [:term, :cont] and signals_to(10) == [:usr1, :cont]
    expect not record_text().contains(`"saved"`)
  })
}

test "a victim's save is still awaited if its save_signal is changed or taken away" {
  later = each(saving(leak, "USR2"), leak + `, "checkpoint": "saved"`, leak)
  follow([week, saving(leak)], () => {
    have_leak_chosen()
    save_list([week, later])
    pause(1s)
    expect signals_to(20) == [:usr1, :cont]
    save()
    pause(500ms)
    end(20)
    pause(500ms)
    expect signals_to(20) == [:usr1, :cont, :term, :cont]
    expect events()[1..] == ["list_changed changed=leak", "stopped victims=leak saved=leak"]
  })
}

test "a victim's new checkpoint path isn't a save, but its save is awaited there" {
  follow([week, saving(leak)], () => {
    have_leak_chosen()
    save("moved")
    save_list([week, saving(leak, checkpoint: "moved")])
    pause(1s)
    expect signals_to(20) == [:usr1, :cont]
    save("moved")
    pause(500ms)
    expect signals_to(20) == [:usr1, :cont, :term, :cont]
  })
}
