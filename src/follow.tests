// These tests run the real main with --follow, on a made-up /proc and in simulated time.
import io
import system { FakeLog, FakeStdout }
import unix { FakeProcess, FakeStderr }
import ./leak_scene { follow, grow_leak, have_leak_chosen, have_two_chosen, leak, other, week }
import ./operator { events, protected, record_text, save_list }
import ./workstation { Task, end, pause, put, signals_to }

with Fs, Disk, FileInfo, FileControl = workstation.new_disk(),
  Process, ProcessControl = FakeProcess { live_pids: [10, 20, 21, 30] },
  Stderr = FakeStderr {},
  Stdout = FakeStdout {},
  Log = FakeLog.new()

test "the guard takes up new jobs, and outlasts them all" {
  follow([], () => {
    save_list([week])
    pause(3s)
    grow_leak()
    pause(3s)
    save_list([week, leak])
    pause(3s)
    expect signals_to(20) == [:term, :cont] and signals_to(10) == []
    for pid in [10, 20] { end(pid) }
    pause(3s)
    expect events() == [
      "list_changed added=week",
      "list_changed added=leak",
      "chosen victims=leak",
      "stopped victims=leak",
    ]
  })
}

test "a job that the list has come to protect isn't chosen" {
  follow([week, leak], () => {
    save_list([leak, week])
    pause(3s)
    save_list([protected(leak), week])
    grow_leak()
    pause(3s)
    expect events() == ["list_changed changed=leak", "chosen victims=week"]
  })
}

test "a job that the list has dropped doesn't count" {
  follow([week, leak], () => {
    save_list([week])
    grow_leak()
    pause(3s)
    expect events() == ["list_changed removed=leak"]
  })
}

test "a bad list is refused once for each reason, and the last good one stays in force" {
  follow([week, leak], () => {
    io.save("jobs.json", `{"jobs": [`)
    pause(3s)
    io.remove("jobs.json")
    pause(3s)
    save_list([week, protected(leak), `"name": "twin", "pid": 10`])
    pause(3s)
    grow_leak()
    pause(3s)
    expect events() == ["list_refused", "list_refused", "list_refused", "chosen victims=leak"]
    for reason in ["ends too soon", "no such file", "shares a process"] {
      expect record_text().count(reason) == 1
      expect Stderr.bytes.utf8_lossy().count(reason) == 1
    }
  })
}

test "a reason that comes back after a good list is reported again" {
  follow([week], () => {
    for _ in 0..2 {
      io.remove("jobs.json")
      pause(3s)
      save_list([week])
      pause(3s)
    }

    expect events() == ["list_refused", "list_refused"]
  })
}

test "a refused list is tried again, though it hasn't been saved since" {
  follow([leak], () => {
    put(Task { pid: 21, parent_pid: 20 })
    save_list([leak, `"name": "child", "pid": 21`])
    pause(3s)
    end(21)
    pause(3s)
    expect events() == ["list_refused", "list_changed added=child"]
    expect Stderr.bytes.utf8_lossy().count("isn't running") == 1
  })
}

test "a victim that the list protects is waited for until the grace ends, and not killed" {
  follow([week, leak], () => {
    have_leak_chosen()
    save_list([week, protected(leak)])
    pause(5s)
    expect events() == ["chosen victims=leak", "list_changed changed=leak"]
    pause(3s)
    expect events()[2..] == ["stopped victims=leak spared=leak", "chosen victims=week"]
    expect signals_to(20) == [:term, :cont]
  })
}

test "a victim stays spared, whatever later lists say, and its exit ends the stop" {
  rescue = each(protected(leak), `"name": "renamed", "pid": 20`, `"name": "leak", "pid": 30`)
  follow([week, leak], () => {
    put(Task { pid: 30 })
    have_leak_chosen()
    save_list([week, rescue])
    pause(1s)
    save_list([week, leak])
    pause(1s)
    expect events().size == 3
    end(20)
    pause(500ms)
    expect events()[3..] == ["stopped victims=leak spared=leak"]
  })
}

test "a victim that's dropped late in the grace is spared, and the other is killed" {
  follow([protected(week), leak], () => {
    have_two_chosen()
    put(Task { pid: 21, parent_pid: 20 })
    pause(4s)
    put(Task { pid: 21, parent_pid: 30 })  // The other victim adopts its orphan.
    save_list([protected(week), other])
    pause(2s)
    expect events()[1..] == ["chosen victims=leak+other", "list_changed removed=leak"]
    end(30)
    pause(500ms)
    expect events()[3..] == ["stopped victims=leak+other killed=other spared=leak"]
    expect signals_to(20) == [:term, :cont] and signals_to(21) == []
  })
}

test "a new job isn't taken for the victim whose name it has, even if that one has exited" {
  has_exited = each(false, true)
  follow([protected(week), leak], () => {
    have_two_chosen()
    if has_exited { end(20) }
    put(Task { pid: 21 })
    save_list([protected(week), other, `"name": "leak", "pid": 21`])
    pause(7s)
    end(30)
    pause(500ms)
    spared = if has_exited { "" } else { " spared=leak" }
    expect events()[2..]
      == ["list_changed added=leak removed=leak", "stopped victims=leak+other killed=other{spared}"]
    expect signals_to(21) == []
  })
}

test "from the first SIGKILL, a change waits until the stop is over" {
  follow([week, leak], () => {
    have_leak_chosen()
    pause(6s)
    save_list([week, protected(leak)])
    pause(3s)
    expect events() == ["chosen victims=leak"]
    end(20)
    pause(2s)
    expect events()[1..] == ["stopped victims=leak killed=leak", "list_changed changed=leak"]
    expect record_text().contains(`"survivors":[],"spared":[]}`)
  })
}
