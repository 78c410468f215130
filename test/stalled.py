#!/usr/bin/env python3
# Checks that the guard keeps guarding while nobody reads its standard error.
import os
import pty
import termios

from harness import cue, events, start_job, wait_for, watch, write_list


def full_pipe():
    reader, writer = os.pipe()
    os.set_blocking(writer, False)
    os.write(writer, b"\n" * (4 << 20))
    os.set_blocking(writer, True)
    return reader, writer, lambda: None


def paused_terminal():
    reader, writer = pty.openpty()
    termios.tcflow(writer, termios.TCOOFF)  # as Ctrl-S does
    return reader, writer, lambda: termios.tcflow(writer, termios.TCOON)


for stall in [full_pipe, paused_terminal]:
    reader, writer, resume = stall()
    records = stall.__name__
    first = start_job("data = hold(60); ready(); rest()")
    second = start_job("ready(); wait_for_cue(); data = hold(60); rest()")
    write_list(first=first, second=second)
    guard = watch("40M", records, grace="10s", stderr=writer)

    wait_for(lambda: events(records, "stopped"))
    cue(second)
    wait_for(lambda: len(events(records, "stopped")) == 2)

    # What it had to say is still there once the reader is back.
    resume()
    said = b""
    os.close(writer)
    while b"every job has ended" not in said:
        assert (more := os.read(reader, 1 << 16)), said.strip()
        said += more
    assert said.index(b"Stop:     first") < said.index(b"Stop:     second")
    assert guard.wait(60) == 0
