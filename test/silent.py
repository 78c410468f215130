#!/usr/bin/env python3
# Checks that the guard keeps guarding while a file server doesn't answer.
import json
import os
import signal
import time

from cases import DEAR, logged, printed_events, save, start_leak, start_old
from cases import victims_and_basis_of_old, watch_behind_server
from harness import IGNORE_SIGTERM, PROTECTED, cue, events, plan, run_cases, start, wait_for, write_list

YEAR = 365 * 24 * 3600


def watch_old_and(leak, grace="10s"):
    old = start_old()
    write_list(old=(old, {"checkpoint": "old.saved"}), leak=leak)
    return old, watch_behind_server(grace=grace)[1]


def a_silent_checkpoint_is_no_save():
    leak = start_leak()
    old, server = watch_old_and(leak)
    save()
    server.fall_silent("old.saved")
    time.sleep(4)
    cue(leak)
    leak.wait(7)
    assert victims_and_basis_of_old() == (["leak"], "no_save") and old.poll() is None
    assert len(logged("the checkpoint of old ")) == 1


def a_seen_save_outlasts_a_silence():
    leak = start_leak()
    old, server = watch_old_and(leak)
    save()
    server.fall_silent("old.saved")
    time.sleep(5)
    server.answer_again()
    time.sleep(5)
    cue(leak)
    assert victims_and_basis_of_old() == (["old"], "seen") and leak.poll() is None


def twenty_silent_checkpoints_hide_no_other_save():
    old, leak = start_old(), start_leak(mib=220)  # The small jobs hold next to nothing.
    small = {
        f"small{it}": (start(["sleep", "300"]), {**PROTECTED, "checkpoint": f"far/{it}"})
        for it in range(20)
    }
    write_list(old=(old, {"checkpoint": "old.saved"}), leak=leak, **small)
    guard, server = watch_behind_server("300M")
    server.fall_silent("far")
    save()
    time.sleep(3)
    threads = len(os.listdir(f"/proc/{guard.pid}/task"))
    time.sleep(14)
    assert len(os.listdir(f"/proc/{guard.pid}/task")) <= threads + 2
    cue(leak)
    old.wait(7)
    assert victims_and_basis_of_old() == (["old"], "seen") and leak.poll() is None
    assert len(logged("the checkpoint of small")) == 20


def more_checkpoints_are_silent_than_files_may_be_open():
    leak = start_leak(mib=600)
    os.mkdir("far")
    small = {}
    for it in range(100):
        open(f"far/{it}", "w").close()
        small[f"small{it}"] = start(["sleep", "300"]), {**PROTECTED, "checkpoint": f"far/{it}"}
    write_list(leak=leak, **small)
    _, server = watch_behind_server("400M", max_files=64)
    assert not logged("the checkpoint of ")
    server.fall_silent("far", can_open=True)
    time.sleep(5)
    cue(leak)
    assert leak.wait(7) == -signal.SIGTERM
    wait_for(lambda: events("records", "stopped"))
    assert events("records", "chosen")[0]["chosen"]["victims"] == ["leak"]
    assert len(logged("the checkpoint of small")) == 100 and not logged("can't ")


def a_save_by_a_new_link_is_seen_while_other_paths_are_silent():
    old, leak, other = start_old(), start_leak(), start(["sleep", "300"])
    far = {**PROTECTED, "checkpoint": "far/saved"}
    write_list(old=(old, {"checkpoint": "latest"}), leak=leak, other=(other, far))
    _, server = watch_behind_server()
    server.fall_silent("far")
    open("epoch-1", "w").close()
    os.symlink("epoch-1", "latest")
    time.sleep(4)
    cue(leak)
    assert victims_and_basis_of_old() == (["old"], "seen") and not logged("the checkpoint of old ")


def a_silence_during_the_grace_spares_no_victim():
    leak = start_leak(setup=IGNORE_SIGTERM)
    _, server = watch_old_and(leak, grace="3s")
    cue(leak)
    wait_for(lambda: events("records", "chosen"))
    server.fall_silent("old.saved")
    leak.wait(9)
    assert wait_for(lambda: events("records", "stopped"))[0]["killed"] == ["leak"]


def a_silent_record_goes_to_standard_error():
    leak = start_leak(mib=300)
    write_list(leak=leak)
    guard, server = watch_behind_server()
    server.fall_silent("records")
    cue(leak)
    leak.wait(7)
    assert guard.wait(30) == 0
    assert printed_events() == ["chosen", "stopped"]


def the_record_is_used_again_once_it_answers():
    first, second = start_leak(mib=300), start_leak(mib=300)
    write_list(first=first, second=(second, DEAR))
    guard, server = watch_behind_server()
    server.fall_silent("records")
    silence_ends = time.monotonic() + 5
    cue(first)
    first.wait(7)
    wait_for(lambda: len(printed_events()) == 2 and time.monotonic() > silence_ends)
    server.answer_again()
    time.sleep(5)
    cue(second)
    assert guard.wait(30) == 0

    *lines, rest = open("records/decisions.jsonl").read().split("\n")
    *_, chosen, stopped = [json.loads(line) for line in lines]
    assert rest == "" and chosen["chosen"]["victims"] == stopped["victims"] == ["second"]


def a_date_that_changes_to_the_future_is_a_save():
    leak = start_leak()
    watch_old_and(leak)
    save(date=time.time() + YEAR)
    assert "(no save)" in plan("200M").splitlines()[1]
    cue(leak)
    assert victims_and_basis_of_old() == (["old"], "seen") and leak.poll() is None


CASES = [
    a_silent_checkpoint_is_no_save,
    a_seen_save_outlasts_a_silence,
    twenty_silent_checkpoints_hide_no_other_save,
    more_checkpoints_are_silent_than_files_may_be_open,
    a_save_by_a_new_link_is_seen_while_other_paths_are_silent,
    a_silence_during_the_grace_spares_no_victim,
    a_silent_record_goes_to_standard_error,
    the_record_is_used_again_once_it_answers,
    a_date_that_changes_to_the_future_is_a_save,
]

run_cases(CASES)
