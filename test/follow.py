#!/usr/bin/env python3
# Checks that `watch --follow` takes up each good list, and outlasts bad and silent ones.
import os
import time

from cases import DEAR, logged, printed_events, save, start_leak, start_old
from cases import victims_and_basis_of_old, watch_behind_server
from harness import IGNORE_SIGTERM, PROTECTED, cue, events, is_running, kinds, list_text, put_file
from harness import run_cases, start_job, wait_for, write_list


def follow(grace="10s"):
    return watch_behind_server(grace=grace, flags=["--follow"])


def follow_old_and_leak(grace="10s", setup=""):
    old, leak = start_old(), start_leak(setup=setup)
    write_list(old=old, leak=leak)
    return old, leak, *follow(grace)


def settle():
    time.sleep(3)


def changes():
    return [(it["added"], it["removed"], it["changed"]) for it in events("records", "list_changed")]


def stopped_victims():
    wait_for(lambda: events("records", "stopped"))
    settle()
    return [event["victims"] for event in events("records", "stopped")]


def an_empty_list_fills_up():
    write_list()
    guard, _ = follow()
    old, leak = start_old(), start_leak()
    write_list(old=old)
    cue(leak)
    settle()
    write_list(old=old, leak=leak)
    assert stopped_victims() == [["leak"]] and old.poll() is None
    old.kill()
    settle()
    assert kinds() == ["started", "list_changed", "list_changed", "chosen", "stopped"]
    assert changes() == [(["old"], [], []), (["leak"], [], [])] and guard.poll() is None


def without_the_flag_the_list_is_read_once():
    old, leak = start_old(), start_leak()
    write_list(old=old)
    guard, _ = watch_behind_server()
    cue(leak)
    write_list(old=old, leak=leak)
    settle()
    old.kill()
    assert guard.wait(30) == 0 and kinds() == ["started"] and leak.poll() is None


def a_job_keeps_its_save():
    old, leak = start_old(), start_leak()
    saving = {"checkpoint": "old.saved"}
    write_list(old=(old, saving), leak=leak)
    follow()
    save()
    write_list(leak=leak, old=(old, saving))
    settle()
    write_list(old=(old, {**saving, "importance": 2}), leak=leak)
    cue(leak)
    assert victims_and_basis_of_old() == (["old"], "seen") and leak.poll() is None
    assert events("records", "chosen")[0]["jobs"][0]["importance"] == 2
    assert changes() == [([], [], ["old"])]


def a_job_is_protected():
    old, leak, _, _ = follow_old_and_leak()
    write_list(old=old, leak=(leak, PROTECTED))
    settle()
    cue(leak)
    assert stopped_victims() == [["old"]] and leak.poll() is None


def a_job_is_dropped():
    old, leak, _, _ = follow_old_and_leak()
    write_list(old=old)
    settle()
    cue(leak)
    settle()
    assert kinds() == ["started", "list_changed"] and changes() == [([], ["leak"], [])]


def bad_lists_are_refused():
    old, leak, _, _ = follow_old_and_leak()
    os.truncate("jobs.json", os.path.getsize("jobs.json") // 2)
    settle()
    os.remove("jobs.json")
    settle()
    write_list(old=old, leak=(leak, PROTECTED), twin=old)
    settle()
    cue(leak)
    assert stopped_victims() == [["leak"]] and old.poll() is None
    assert kinds() == ["started", *["list_refused"] * 3, "chosen", "stopped"]


def a_victim_is_rescued():
    old, leak, _, _ = follow_old_and_leak("6s", IGNORE_SIGTERM)
    cue(leak)
    wait_for(lambda: events("records", "chosen"))
    time.sleep(1)
    write_list(old=old, leak=(leak, PROTECTED))
    assert stopped_victims() == [["leak"], ["old"]] and leak.poll() is None
    stopped = events("records", "stopped")[0]
    assert (stopped["spared"], stopped["killed"], stopped["survivors"]) == (["leak"], [], [])
    assert kinds() == ["started", "chosen", "list_changed", "stopped", "chosen", "stopped"]


def a_stranger_takes_a_pid():
    old, leak, _, _ = follow_old_and_leak()
    leak.kill()
    leak.wait()
    launcher = start_job(f"""
wanted = ctypes.c_int({leak.pid})
arguments = (ctypes.c_uint64 * 10)(0, 0, 0, 0, signal.SIGCHLD, 0, 0, 0, ctypes.addressof(wanted), 1)
pid = ctypes.CDLL(None).syscall(435, arguments, ctypes.c_size_t(80))  # clone3, with set_tid
if pid == 0: data = hold(300); ready("done")
if pid < 0: ready("refused")
rest()""")
    if launcher.said == "refused":
        return print("skipped a_stranger_takes_a_pid, since this user can't choose a pid")

    write_list(old=old, leak=(leak, {"importance": 5}))
    settle()
    assert kinds() == ["started", "list_changed"] and is_running(leak.pid)
    write_list(old=old, fresh=leak)
    assert stopped_victims() == [["fresh"]] and not is_running(leak.pid) and old.poll() is None
    assert changes() == [([], [], ["leak"]), (["fresh"], ["leak"], [])]


def a_job_keeps_its_orphan():
    old = start_old()
    tree = start_job("""
if os.fork() == 0 and os.fork() == 0:
    data = hold(150); ready(os.getppid(), os.getpid())
rest()""")
    parent, grandchild = map(int, tree.said.split())
    write_list(tree=tree)
    follow()
    os.kill(parent, 9)
    settle()
    write_list(tree=tree, grandchild=(tree, {"pid": grandchild}))
    settle()
    write_list(tree=tree, old=(old, PROTECTED))
    assert stopped_victims() == [["tree"]] and not is_running(grandchild)
    assert kinds() == ["started", "list_refused", "list_changed", "chosen", "stopped"]


def the_list_falls_silent():
    old, leak, _, server = follow_old_and_leak()
    server.fall_silent("jobs.json")
    settle()
    cue(leak)
    leak.wait(7)
    assert stopped_victims() == [["leak"]]
    server.answer_again()
    write_list(old=(old, PROTECTED), leak=leak)
    assert wait_for(changes) == [([], [], ["old"])]
    assert len(logged("the list ")) == 1 and "list_refused" not in kinds()


def a_silent_list_and_record_hide_no_save():
    old, leak, other = start_old(), start_leak(), start_leak(mib=300)
    write_list(old=(old, {"checkpoint": "old.saved"}), leak=(leak, DEAR), other=other)
    _, server = follow()
    server.fall_silent("jobs.json", "records")
    cue(other)
    wait_for(lambda: len(printed_events()) == 2)  # A call is waiting on each of them by now.
    save()
    cue(leak)
    old.wait(7)
    assert leak.poll() is None and not logged("the checkpoint of")


def the_list_is_rewritten_in_place_and_relinked():
    old, leak, _, server = follow_old_and_leak()
    before = os.stat("jobs.json")
    with open("jobs.json", "r+") as file:  # Even its size and its date stay the same.
        file.write(list_text(old=old, drip=leak))
    os.utime("jobs.json", ns=(before.st_atime_ns, before.st_mtime_ns))
    wait_for(changes)

    os.mkdir("far")
    server.fall_silent("far")
    for target, text in [("near", list_text(old=old)), ("far/list", list_text())]:
        put_file(target, text)
        relink(target)
        settle()
    assert len(changes()) == 2 and len(logged("the list ")) == 1
    server.answer_again()
    settle()
    assert changes() == [(["drip"], ["leak"], []), ([], ["drip"], []), ([], ["old"], [])]


def relink(target):
    os.symlink(target, "link")
    os.rename("link", "jobs.json")


def an_endless_list_is_refused_and_a_pipe_is_silent():
    old, _, _, _ = follow_old_and_leak()
    with open("huge", "w") as file:
        file.truncate(1 << 30)
    os.mkfifo("pipe")
    for target in ["huge", "/dev/zero", "pipe"]:
        relink(target)
        settle()
    write_list(old=old)
    time.sleep(5)
    assert kinds() == ["started", "list_refused", "list_refused", "list_changed"]
    assert len(logged("the list ")) == 1


def a_victim_is_rescued_while_the_record_is_silent():
    old, leak, _, server = follow_old_and_leak("6s", IGNORE_SIGTERM)
    cue(leak)
    wait_for(lambda: logged("Stop:"))
    server.fall_silent("records")
    os.remove("jobs.json")
    wait_for(lambda: logged("refused the list"))
    write_list(old=old)
    wait_for(lambda: "stopped" in printed_events())
    assert printed_events() == ["list_refused", "list_changed", "stopped"] and leak.poll() is None


def a_silent_checkpoint_costs_one_thread_however_the_list_changes():
    old, _, guard, server = follow_old_and_leak()
    server.fall_silent("far")
    threads = []
    for number in range(8):
        write_list(**{f"job{number}": (old, {"checkpoint": "far/saved"})})
        wait_for(lambda: logged(f"the checkpoint of job{number} "))
        threads.append(len(os.listdir(f"/proc/{guard.pid}/task")))
    assert threads[-1] <= threads[0] + 2, threads


run_cases([
    an_empty_list_fills_up,
    without_the_flag_the_list_is_read_once,
    a_job_keeps_its_save,
    a_job_is_protected,
    a_job_is_dropped,
    bad_lists_are_refused,
    a_victim_is_rescued,
    a_stranger_takes_a_pid,
    a_job_keeps_its_orphan,
    the_list_falls_silent,
    a_silent_list_and_record_hide_no_save,
    the_list_is_rewritten_in_place_and_relinked,
    an_endless_list_is_refused_and_a_pipe_is_silent,
    a_victim_is_rescued_while_the_record_is_silent,
    a_silent_checkpoint_costs_one_thread_however_the_list_changes,
])
