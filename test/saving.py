#!/usr/bin/env python3
# Checks that a victim with a save_signal is asked to save before it's stopped.
import os
import signal
import subprocess
import time
from datetime import datetime

from cases import start_leak, start_old, watch_behind_server
from harness import PROTECTED, cue, events, guard_command, run_cases, start_job, wait_for, watch
from harness import write_list

# Each process notes what happens to it in one file, so that they're in order.
NOTING = """
def note(what):
    with open("notes", "a") as file: file.write(f"{name} {what}\\n")
def save():
    time.sleep(1); note("saves"); open("train.saved", "w").close()
def on_signal(number, _):
    kind = signal.Signals(number).name[3:]
    note(kind)
    if kind == "TERM": os._exit(0)
    if name == "train": when_asked()
for kind in signal.SIGUSR1, signal.SIGUSR2, signal.SIGTERM: signal.signal(kind, on_signal)
"""


def start_train(when_asked="save()", setup=""):
    return start_job(f"""{NOTING}
name, worker = "train", 0
def when_asked(): {when_asked}
{setup}
data = hold(150); work(0.5); ready(worker); rest()""")


def saving(job, kind="USR1"):
    return job, {"checkpoint": "train.saved", "save_signal": kind}


def notes():
    return open("notes").read().splitlines() if os.path.exists("notes") else []


def wait_for_stop():
    """Also returns the seconds since the choice."""
    [stopped] = wait_for(lambda: events("records", "stopped"))
    [chosen] = events("records", "chosen")
    began, ended = (datetime.fromisoformat(it["time"].rstrip("Z")) for it in (chosen, stopped))
    return stopped, (ended - began).total_seconds()


def expect_save_and_stop(kind="USR1"):
    stopped, seconds = wait_for_stop()
    assert (stopped["victims"], stopped["saved"], stopped["killed"]) == (["train"], ["train"], [])
    assert notes() == [f"train {kind}", "train saves", "train TERM"] and seconds < 4


def a_victim_saves(kind="USR1"):
    write_list(train=saving(start_train(), kind), old=start_old())
    watch_behind_server(grace="6s")
    expect_save_and_stop(kind)


def a_victim_saves_on_usr2():
    a_victim_saves("USR2")


def a_victim_does_not_save():
    train, old = start_train("pass"), start_old()
    open("train.saved", "w").close()
    write_list(train=saving(train), old=old)
    watch_behind_server(grace="6s")
    stopped, seconds = wait_for_stop()
    assert (stopped["saved"], stopped["killed"]) == ([], ["train"]) and 6 <= seconds < 9
    assert notes() == ["train USR1"] and train.wait() == -signal.SIGKILL


def a_suspended_victim_has_a_worker():
    train = start_train(setup='if (worker := os.fork()) == 0: name = "worker"; rest()')
    write_list(train=saving(train), old=start_old())
    for pid in train.pid, int(train.said):
        os.kill(pid, signal.SIGSTOP)
    watch_behind_server(grace="6s")
    assert wait_for_stop()[0]["saved"] == ["train"]
    assert notes()[:2] == ["train USR1", "train saves"]
    assert sorted(notes()[2:]) == ["train TERM", "worker TERM"]


def another_victim_does_not_wait():
    old = start_job(f"{NOTING}\nname = 'old'; data = hold(100); work(2); ready(); rest()")
    write_list(train=saving(start_train()), old=old)
    watch_behind_server("50M", "6s")
    stopped, _ = wait_for_stop()
    assert (stopped["victims"], stopped["saved"]) == (["old", "train"], ["train"])
    assert sorted(notes()[:2]) == ["old TERM", "train USR1"]
    assert notes()[2:] == ["train saves", "train TERM"]


def a_victim_exits_as_it_saves():
    write_list(train=saving(start_train("save(); os._exit(0)")), old=start_old())
    watch_behind_server(grace="6s")
    stopped, _ = wait_for_stop()
    assert (stopped["saved"], stopped["killed"]) == (["train"], [])


def a_victim_has_no_save_signal():
    write_list(train=(start_train(), {"checkpoint": "train.saved"}), old=start_old())
    watch_behind_server(grace="6s")
    assert "saved" not in wait_for_stop()[0] and notes() == ["train TERM"]


def watch_script():
    """The script passes SIGUSR1 on to its worker and exits. The jobs fit until the other one grows."""
    script = start_job(f"""{NOTING}
def when_asked(): save()
if (worker := os.fork()) == 0:
    name = "train"; data = hold(150); ready(); rest()
signal.signal(signal.SIGUSR1, lambda *_: (os.kill(worker, signal.SIGUSR1), os._exit(0)))
rest()""")
    other = start_leak(mib=100)
    write_list(train=saving(script), other=(other, PROTECTED))
    watch_behind_server(grace="6s")
    return script, other


def a_script_has_exited_before_the_request():
    script, other = watch_script()
    script.kill()
    cue(other)
    stopped, seconds = wait_for_stop()
    assert notes() == ["train TERM"] and seconds < 2
    assert (stopped["victims"], stopped["saved"], stopped["killed"]) == (["train"], [], [])


def a_script_passes_the_request_on_and_exits():
    _, other = watch_script()
    cue(other)
    expect_save_and_stop()


def bad_save_signals_are_refused():
    train, old = start_train(), start_old()
    entries = [saving(train, kind) for kind in ("KILL", "usr1", 10, {"USR1": None})]
    for entry in [*entries, (train, {"save_signal": "USR1"})]:
        write_list(train=entry, old=old)
        for command in guard_command("plan", "200M"), guard_command("watch", "200M", "--records", "records"):
            run = subprocess.run(command, capture_output=True, timeout=30)
            assert run.returncode == 2, entry
    assert notes() == []


def a_save_signal_is_added():
    train, old = start_train(), start_old()
    write_list(train=(train, {"checkpoint": "train.saved"}))
    watch_behind_server(grace="6s", flags=["--follow"])
    write_list(train=saving(train, "KILL"))
    wait_for(lambda: events("records", "list_refused"))
    write_list(train=saving(train))
    [change] = wait_for(lambda: events("records", "list_changed"))
    time.sleep(2)
    assert change["changed"] == ["train"] and notes() == []
    write_list(train=saving(train), old=old)
    expect_save_and_stop()


def a_spared_victim_is_asked_again_in_the_next_stop():
    train = start_train("pass")
    write_list(train=saving(train))
    watch("100M", grace="4s", flags=["--follow"])
    wait_for(notes)
    write_list(train=(train, {**saving(train)[1], **PROTECTED}))
    wait_for(lambda: events("records", "cannot_fit"))
    write_list(train=saving(train))
    wait_for(lambda: len(events("records", "stopped")) == 2)

    outcomes = [(it["spared"], it["killed"], it["saved"]) for it in events("records", "stopped")]
    assert outcomes == [(["train"], [], []), ([], ["train"], [])]
    assert notes() == ["train USR1", "train USR1"]


def three_victims_each_go_their_own_way():
    """One saves, one can't be asked, and one has no save_signal and outlasts SIGTERM."""
    a = start_job(f"""{NOTING}
name = "a"
signal.signal(signal.SIGUSR1, lambda *_: (note("USR1"), save()))
data = hold(50); ready(); rest()""")
    b = start_job(f"""{NOTING}
if os.fork() == 0: name = "b"; data = hold(50); ready()
rest()""")
    c = start_job(f"""{NOTING}
name = "c"
signal.signal(signal.SIGTERM, lambda *_: note("TERM"))
data = hold(50); ready(); rest()""")
    big = start_job("ready(); wait_for_cue(); data = hold(280); ready(); rest()")
    write_list(a=saving(a), b=(b, {"checkpoint": "b.saved", "save_signal": "USR1"}), c=c, big=(big, PROTECTED))
    guard, _ = watch_behind_server("300M", "3s")
    b.kill()
    b.wait()

    guard.send_signal(signal.SIGSTOP)  # so that no round sees just part of the growth
    cue(big)
    big.stdout.readline()
    guard.send_signal(signal.SIGCONT)

    stopped, _ = wait_for_stop()
    assert (stopped["victims"], stopped["saved"], stopped["killed"]) == (["a", "b", "c"], ["a"], ["c"])
    assert sorted(notes()[:3]) == ["a USR1", "b TERM", "c TERM"] and notes()[3:] == ["a saves", "a TERM"]


run_cases([
    a_victim_saves,
    a_victim_saves_on_usr2,
    a_victim_does_not_save,
    a_suspended_victim_has_a_worker,
    another_victim_does_not_wait,
    a_victim_exits_as_it_saves,
    a_victim_has_no_save_signal,
    a_script_has_exited_before_the_request,
    a_script_passes_the_request_on_and_exits,
    bad_save_signals_are_refused,
    a_save_signal_is_added,
    a_spared_victim_is_asked_again_in_the_next_stop,
    three_victims_each_go_their_own_way,
])
