# Stands in for a file server that stops answering, by holding the guard's system calls on a path.
# A seccomp filter hands each call on a file to a thread of the test, which lets it go on or not.
import ctypes
import fcntl
import os
import platform
import select
import socket
import struct
import sys
import threading
import time

IS_SUPPORTED = platform.machine() == "x86_64"

# The numbers of the calls that begin with a path, with a folder and a path, and with an open file.
BY_PATH = [2, 4, 6, 21, 89, 137]
BY_FOLDER_AND_PATH = [257, 258, 262, 267, 269, 332, 437, 439]
BY_FILE = [1, 3, 5, 18, 20, 73, 74, 75, 77, 138, 190, 193, 328]
OPENS = [2, 257, 437]

RECEIVE, SEND = 0xC0502100, 0xC0182101  # SECCOMP_IOCTL_NOTIF_RECV and _SEND
AT_FDCWD = -100


def exec_filtered(channel, command):
    calls = BY_PATH + BY_FOLDER_AND_PATH + BY_FILE
    code = [(0x20, 0, 0, 0)]  # Loads the call's number.
    code += [(0x15, len(calls) - at, 0, call) for at, call in enumerate(calls)]
    code += [(0x06, 0, 0, 0x7FFF0000), (0x06, 0, 0, 0x7FC00000)]  # Allows it, or asks the test.
    packed = ctypes.create_string_buffer(b"".join(struct.pack("HBBI", *it) for it in code))
    libc = ctypes.CDLL(None)
    libc.prctl(38, 1, 0, 0, 0)  # PR_SET_NO_NEW_PRIVS
    listener = libc.syscall(317, 1, 8, struct.pack("HP", len(code), ctypes.addressof(packed)))
    socket.send_fds(channel, [b"."], [listener])
    channel.set_inheritable(False)
    os.execv(command[0], command)


def path_of(thread, call, first, second):
    def opened(fd):
        fd = ctypes.c_int(fd).value
        return os.readlink(f"/proc/{thread}/" + ("cwd" if fd == AT_FDCWD else f"fd/{fd}"))

    if call in BY_FILE:
        return opened(first)
    folder, address = (AT_FDCWD, first) if call in BY_PATH else (first, second)
    with open(f"/proc/{thread}/mem", "rb", buffering=0) as memory:
        name = os.fsdecode(os.pread(memory.fileno(), 512, address).split(b"\0")[0])
    return os.path.normpath(os.path.join(opened(folder), name))


class FileServer:
    def __init__(self, slow_opens={}):
        """`slow_opens` has the seconds that it takes to open each of some paths."""
        self.slow_opens = slow_opens
        self.silent = []
        self.can_open = False
        self.is_waited_for = False  # A call has met a silence.
        self.channel, self.other_end = socket.socketpair()
        self.launcher = [sys.executable, __file__, str(self.other_end.fileno())]
        threading.Thread(target=self.serve, daemon=True).start()

    def fall_silent(self, *paths, can_open=False):
        self.can_open = can_open
        self.silent = [os.path.abspath(path) + "/" for path in paths]

    def answer_again(self):
        self.silent = []

    def holds(self, path, call, since):
        if call in OPENS and time.monotonic() - since < self.slow_opens.get(path, 0):
            return True
        if call in OPENS and self.can_open:
            return False
        is_silent = f"{path}/".startswith(tuple(self.silent))
        self.is_waited_for |= is_silent
        return is_silent

    def serve(self):
        [listener] = socket.recv_fds(self.channel, 1, 1)[1]
        poll = select.poll()
        poll.register(listener, select.POLLIN)
        held = {}
        while not (events := poll.poll(20)) or events[0][1] & select.POLLIN:
            if events:
                held.update(self.receive(listener))
            for number, details in list(held.items()):
                if not self.holds(*details):
                    del held[number]
                    try:
                        fcntl.ioctl(listener, SEND, struct.pack("QqiI", number, 0, 0, 1))
                    except FileNotFoundError:
                        pass  # The caller has ended.

    def receive(self, listener):
        notice = bytearray(80)
        try:
            fcntl.ioctl(listener, RECEIVE, notice)
        except FileNotFoundError:
            return {}
        number, thread, _, call, _, _, first, second = struct.unpack_from("QIIiIQQQ", notice)
        try:
            path = path_of(thread, call, first, second)
        except OSError:
            path = ""  # It names no file, and Linux will tell it so.
        return {number: (path, call, time.monotonic())}


if __name__ == "__main__":
    exec_filtered(socket.socket(fileno=int(sys.argv[1])), sys.argv[2:])
