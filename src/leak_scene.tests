// A scene for the tests of --follow and of asking to save. One job has worked all week, and another
// leaks.
import io
import json
import ./operator { protected, save_list }
import ./workstation { Task, pause, put, signals_to }

pub const week = `"name": "week", "pid": 10`
pub const leak = `"name": "leak", "pid": 20`
pub const other = `"name": "other", "pid": 30`

pub fn grow_leak() { put(Task { pid: 20, mib: 150, processor_seconds: 1 }) }

// Runs the guard until `scene` ends. The jobs fit until the leak grows, and ignore SIGTERM.
pub fn follow(entries: [Text], scene: concurrent fn() fails io.Error | json.Error) {
  put(Task { pid: 10, mib: 100, processor_seconds: 600_000 })
  put(Task { pid: 20, mib: 1, processor_seconds: 1 })
  save_list(entries)
  operator.run_during(() => operator.watch("--follow --budget 200M --grace 6s"), 500ms, scene)
}

// Returns half a second into the grace of 6 seconds.
pub fn have_leak_chosen() {
  grow_leak()
  while signals_to(20).is_empty() { pause(10ms) }
  pause(500ms)
}

// Adds the other job. Then both that and the leak have to go, to make room for the protected job.
pub fn have_two_chosen(first: Str = leak) {
  put(Task { pid: 30, mib: 1 })
  save_list([protected(week), first, other])
  pause(2s)
  put(Task { pid: 10, mib: 200 })
  while signals_to(20).is_empty() { pause(10ms) }
  pause(500ms)
}
