"""Fails the Nth of a program's system calls. strace can't, since it counts each thread's apart."""
import contextlib
import ctypes
import fcntl
import os
import platform
import select
import struct
from concurrent.futures import ThreadPoolExecutor

NUMBERS = {
    "x86_64": {"seccomp": 317, "fsync": 74, "pwrite64": 18, "preadv2": 327},
    "aarch64": {"seccomp": 277, "fsync": 82, "pwrite64": 68, "preadv2": 286},
}.get(platform.machine())

# These are from linux/prctl.h, linux/filter.h and linux/seccomp.h.
NO_NEW_PRIVS = 38
LOAD, JUMP_IF_EQUAL, RETURN = 0x20, 0x15, 0x06
SET_MODE_FILTER, NEW_LISTENER = 1, 8
USER_NOTIF, ALLOW = 0x7FC00000, 0x7FFF0000
NOTIF_RECV, NOTIF_SEND, NOTIF_CONTINUE = 0xC0502100, 0xC0182101, 1


def listen_for(call):
    """Has this thread and its children ask before each such call. Returns where they ask."""
    steps = [
        (LOAD, 0, 0, 0),
        (JUMP_IF_EQUAL, 0, 1, NUMBERS[call]),
        (RETURN, 0, 0, USER_NOTIF),
        (RETURN, 0, 0, ALLOW),
    ]
    code = ctypes.create_string_buffer(b"".join(struct.pack("HBBI", *step) for step in steps))
    program = struct.pack("HP", len(steps), ctypes.addressof(code))
    libc = ctypes.CDLL(None)
    libc.prctl(NO_NEW_PRIVS, *map(ctypes.c_ulong, [1, 0, 0, 0]))
    return libc.syscall(NUMBERS["seccomp"], SET_MODE_FILTER, NEW_LISTENER, program)


def is_supported():
    if NUMBERS is None:
        return False
    with ThreadPoolExecutor(1) as thread:
        listener = thread.submit(listen_for, "fsync").result()
    if listener >= 0:
        os.close(listener)
    return listener >= 0


def run(call, nth, error, work):
    """Calls `work`, and fails the `nth` such call of the program that it runs."""
    with ThreadPoolExecutor(1) as thread:
        listener = thread.submit(listen_for, call).result()
        outcome = thread.submit(work)
        count = 0
        while not outcome.done():
            if select.select([listener], [], [], 0.05)[0]:
                count += 1
                answer(listener, error if count == nth else 0)
        os.close(listener)
    outcome.result()


def answer(listener, error):
    with contextlib.suppress(FileNotFoundError):  # The caller has been killed.
        request = fcntl.ioctl(listener, NOTIF_RECV, bytes(80))
        reply = request[:8] + struct.pack("qiI", 0, -error, 0 if error else NOTIF_CONTINUE)
        fcntl.ioctl(listener, NOTIF_SEND, reply)
