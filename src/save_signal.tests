// Tests asking a victim to save, by running the real main on a made-up /proc and in simulated time.
import io
import system { FakeLog, FakeStdout }
import unix { FakeProcess, FakeStderr }
import ./leak_scene { follow, have_leak_chosen, have_two_chosen, leak, other, week }
import ./operator { events, protected, record_text, save_list, saving }
import ./workstation { Task, end, pause, put, save, signals_to }

with Fs, Disk, FileInfo, FileControl = workstation.new_disk(),
  Process, ProcessControl = FakeProcess { live_pids: [10, 20, 21, 30] },
  Stderr = FakeStderr {},
  Stdout = FakeStdout {},
  Log = FakeLog.new()

test "only the listed process is asked to save, and all of them get SIGTERM once it has" {
  (signal, kind) = each(("USR1", unix.SignalKind.usr1), ("USR2", unix.SignalKind.usr2))
  follow([week, saving(leak, signal)], () => {
    put(Task { pid: 21, parent_pid: 20 })
    have_leak_chosen()
    pause(2s)
    expect signals_to(20) == [kind, :cont] and signals_to(21) == [:cont]
    if each(false, true) { io.save("/proc/10/stat", "") }  // Then /proc can't be read.
    for _ in 0..2 {
      save()
      pause(500ms)
      expect signals_to(20) == [kind, :cont, :term, :cont]
      expect signals_to(21) == [:cont, :term, :cont]
    }
  })
}

test "a victim that doesn't save gets no SIGTERM, and puts off no other signal" {
  follow([protected(week), leak], () => {
    save()
    have_two_chosen(saving(leak))
    pause(5s)
    expect signals_to(20) == [:usr1, :cont] and signals_to(30) == [:term, :cont]
    pause(1s)
    expect signals_to(20).has(:kill) and signals_to(30).has(:kill)
    save()
    pause(1s)
    expect signals_to(20)[2..].all(it => it is :kill)
  })
}

test "nobody is asked to save in place of a listed process that has exited" {
  follow([week, saving(leak)], () => {
    put(Task { pid: 21, parent_pid: 20 })
    pause(2s)
    put(Task { pid: 20, start_ticks: 5 })
    put(Task { pid: 21, mib: 150 })
    pause(2s)
    expect signals_to(21) == [:cont, :term, :cont]
    save()
    pause(500ms)
    expect signals_to(20) == [] and signals_to(21) == [:cont, :term, :cont]
    end(21)
    pause(500ms)
    expect record_text().contains(`"saved":[]`)
  })
}

test "a save is still awaited if the listed process exits after the request" {
  follow([week, saving(leak)], () => {
    put(Task { pid: 21, parent_pid: 20 })
    have_leak_chosen()
    end(20)
    pause(2s)
    expect signals_to(21) == [:cont]
    save()
    pause(500ms)
    end(21)
    pause(500ms)
    expect signals_to(21) == [:cont, :term, :cont]
    expect events()[1] == "stopped victims=leak saved=leak"
  })
}

test "a victim that saves and exits at once is on record as saved, even after SIGKILL" {
  (delay, killed) = each((1s, ""), (6s, " killed=leak"))
  follow([week, saving(leak)], () => {
    have_leak_chosen()
    pause(delay)
    save()
    end(20)
    pause(500ms)
    expect events() == ["chosen victims=leak", "stopped victims=leak{killed} saved=leak"]

    put(Task { pid: 10, mib: 300 })
    pause(2s)
    end(10)
    pause(500ms)
    expect events().size == 4 and record_text().count(`"saved"`) == 1
  })
}

test "a checkpoint that's touched well after its victim's exit isn't that victim's save" {
  follow([protected(week), leak], () => {
    have_two_chosen(saving(leak))
    end(20)
    pause(1s)
    save()
    end(30)
    pause(500ms)
    expect events()[2..] == ["stopped victims=leak+other"]
  })
}

test "a spared victim that saves gets no SIGTERM, and is on record as saved" {
  rescue = each(protected(saving(leak)), saving(`"name": "renamed", "pid": 20`), other)
  follow([week, saving(leak)], () => {
    have_leak_chosen()
    save_list([week, rescue])
    pause(1s)
    save()
    pause(1s)
    end(20)
    pause(500ms)
    expect events()[2..] == ["stopped victims=leak spared=leak saved=leak"]
    expect signals_to(20) == [:usr1, :cont]
  })
}

test "a request that fails isn't repeated, and is followed by SIGTERM and SIGKILL as usual" {
  reason = each(system.FsError.other, :missing, :denied)
  follow([week, saving(leak)], () => {
    put(Task { pid: 21, parent_pid: 20 })
    ProcessControl.signal_exact.answer_next(:failed(reason))
    have_leak_chosen()
    expect signals_to(21) == [:cont, :term, :cont]
    save()
    pause(5s)
    expect signals_to(20) == [:usr1, :cont, :term, :cont]
    pause(1s)
    for pid in [20, 21] { end(pid) }
    pause(500ms)
    expect events()[1] == "stopped victims=leak killed=leak"
    expect record_text().contains(`"saved":[]`)
  })
}

test "a save_signal that's added during a stop counts from the next choice" {
  follow([week, leak], () => {
    have_leak_chosen()
    save_list([saving(week), saving(leak)])
    pause(1s)
    put(Task { pid: 10, mib: 300 })
    end(20)
    pause(2s)
    expect signals_to(20) == [:term, :cont] and signals_to(10) == [:usr1, :cont]
    expect not record_text().contains(`"saved"`)
  })
}

test "a victim's save is still awaited if its save_signal is changed or taken away" {
  later = each(saving(leak, "USR2"), leak + `, "checkpoint": "saved"`, leak)
  follow([week, saving(leak)], () => {
    have_leak_chosen()
    save_list([week, later])
    pause(1s)
    expect signals_to(20) == [:usr1, :cont]
    save()
    pause(500ms)
    end(20)
    pause(500ms)
    expect signals_to(20) == [:usr1, :cont, :term, :cont]
    expect events()[1..] == ["list_changed changed=leak", "stopped victims=leak saved=leak"]
  })
}

test "a victim's new checkpoint path isn't a save, but its save is awaited there" {
  follow([week, saving(leak)], () => {
    have_leak_chosen()
    save("moved")
    save_list([week, saving(leak, checkpoint: "moved")])
    pause(1s)
    expect signals_to(20) == [:usr1, :cont]
    save("moved")
    pause(500ms)
    expect signals_to(20) == [:usr1, :cont, :term, :cont]
  })
}

test "a spared victim is on record once, and its save is still looked for at its old path" {
  (later, checkpoint) = (each(saving(leak, checkpoint: "moved"), other), each("saved", "moved"))
  follow([week, saving(leak)], () => {
    have_leak_chosen()
    save_list([week, protected(saving(leak, checkpoint: "moved"))])
    pause(1s)
    save_list([week, later])
    pause(1s)
    save("./{checkpoint}")
    pause(1s)
    end(20)
    pause(500ms)
    saved = if checkpoint == "saved" { " saved=leak" } else { "" }
    expect events()[3..] == ["stopped victims=leak spared=leak{saved}"]
    expect signals_to(20) == [:usr1, :cont]
  })
}
