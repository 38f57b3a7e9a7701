#!/usr/bin/env python3
"""Runs the built program against real system call errors, signals and kills."""
import contextlib
import errno
import fcntl
import os
import resource
import select
import shutil
import signal
import subprocess
import sys
import tempfile
import time

sys.dont_write_bytecode = True
import failing_calls

PROGRAM = os.environ["PROGRAM"]
LINES = [b"begin x\n"] + [b"%d %.3f\n" % (i, i * 0.37) for i in range(20_000)] + [b"end\n"]
INPUT = b"".join(LINES)
STRACE = ["strace", "-f", "-o", os.devnull]


def new_folders():
    top = tempfile.mkdtemp(dir=".")
    folders = [os.path.join(top, name) for name in "ab"]
    for folder in folders:
        os.mkdir(folder)
    return folders


def write_command(folders, *options):
    return [PROGRAM, "write", *folders, *options]


def read(folders):
    return subprocess.run([PROGRAM, "read", *folders], capture_output=True, timeout=60)


def check_stores_everything(command, folders, **options):
    """Runs a writer that has to meet an error, recover from it, and store all of its input."""
    result = subprocess.run(command, input=INPUT, capture_output=True, timeout=60, **options)
    assert result.returncode == 0, result.stderr
    assert b"storing again" in result.stderr, result.stderr
    assert result.stdout.endswith(b"ack %d\n" % len(LINES))
    back = read(folders)
    assert (back.returncode, back.stdout) == (0, INPUT), back.stderr


def zero_untrusted_bytes(folders):
    """Does the worst that a failed flush may do. Returns how many bytes that destroyed."""
    report = subprocess.run([PROGRAM, "report", *folders], capture_output=True, text=True).stdout
    destroyed = 0
    for line in report.splitlines():
        if line.endswith("bytes trusted"):
            path, trusted, _, size, *_ = line.split()
            with open(path.rstrip(":"), "r+b") as file:
                file.seek(int(trusted))
                destroyed += file.write(bytes(int(size) - int(trusted)))
    return destroyed


def skip(reason):
    with open(os.environ["SKIP_FILE"], "a") as file:
        print(reason, file=file)


def test_failing_system_calls():
    if not failing_calls.is_supported():
        return skip("seccomp can't be used here, so no system call was made to fail")

    # The first two flushes are of the folders' names, and the next two are for making a piece.
    faults = [("fsync", n, errno.EIO) for n in range(3, 11)]
    faults += [("fsync", 8, errno.ENOSPC), ("pwrite64", 5, errno.ENOSPC)]
    destroyed = 0
    for fault in faults:
        folders = new_folders()
        command = write_command(folders, "--memory", "64K")
        failing_calls.run(*fault, lambda: check_stores_everything(command, folders))
        destroyed += zero_untrusted_bytes(folders)
        assert read(folders).stdout == INPUT, fault
    assert destroyed > 0


def test_read_error_on_one_label():
    if not failing_calls.is_supported():
        return skip("seccomp can't be used here, so no read was made to fail")

    # Only the first label covers the sweep, and it's the first thing that each command reads.
    folder, _ = new_folders()
    sweep = b"begin a\n1\nend\n"
    command = write_command([folder], "--patience", "0s", "--inject", "flush:2")
    subprocess.run(command, input=sweep, capture_output=True)

    def check_names_the_error(*arguments):
        command = [PROGRAM, *arguments, folder]
        result = subprocess.run(command, input=b"", capture_output=True, timeout=60)
        assert result.returncode == 3, (arguments, result)
        assert b"reported an error" in result.stdout + result.stderr, (arguments, result)

    for arguments in ["read", "report", "trim", "write --resume last --after 0"]:
        work = lambda: check_names_the_error(*arguments.split())
        failing_calls.run("preadv2", 1, errno.EIO, work)
        assert read([folder]).stdout == sweep, arguments


def check_outlasts_a_hang(folders, *hang):
    """Has strace hang some calls for far longer than the writer takes to give up on them."""
    command = [*STRACE, *hang, *write_command(folders, "--time-limit", "1s")]
    pipe = subprocess.PIPE
    writer = subprocess.Popen(command, stdin=pipe, stdout=pipe, stderr=pipe, start_new_session=True)
    try:
        writer.stdin.write(b"begin x\nend\n")
        writer.stdin.close()
        assert is_readable(writer.stdout, 30), hang
        assert writer.stdout.readline() == b"ack 2\n", hang
    finally:
        os.killpg(writer.pid, signal.SIGKILL)
        writer.wait()
    back = read(folders)
    assert (back.returncode, back.stdout) == (0, b"begin x\nend\n"), hang


def test_hung_flush_of_a_folder():
    if not shutil.which("strace") or subprocess.run([*STRACE, "true"]).returncode != 0:
        return skip("strace can't run here, so no system call was made to hang")

    folders = new_folders()
    first = os.path.realpath(folders[0])
    check_outlasts_a_hang(folders, "-P", first, "-e", "inject=fsync:delay_enter=300s")


def test_file_size_limit():
    def limit_files():
        resource.setrlimit(resource.RLIMIT_FSIZE, (100_000, 100_000))

    folders = new_folders()
    command = write_command(folders, "--memory", "32K")
    check_stores_everything(command, folders, preexec_fn=limit_files)


def test_kills():
    with open("input", "wb") as file:
        file.write(INPUT)
    for delay in range(10):
        folders = new_folders()
        command = write_command(folders, "--memory", "256", "--inject", "flush:2:full")
        with open("input", "rb") as source:
            writer = subprocess.Popen(
                command, stdin=source, stdout=subprocess.PIPE, stderr=subprocess.DEVNULL
            )
        output = writer.stdout.readline()
        time.sleep(delay * 0.003)
        writer.kill()
        output += writer.stdout.read()
        writer.wait()
        stored = read(folders).stdout
        assert INPUT.startswith(stored) and stored.endswith(b"\n")
        assert stored.count(b"\n") >= int(output.split()[-1])


def test_intake_stops_at_the_allowance():
    command = write_command(new_folders(), "--memory", "64K", "--inject", "create:1-")
    pipe = subprocess.PIPE
    writer = subprocess.Popen(command, stdin=pipe, stdout=pipe, stderr=pipe)
    try:
        os.write(writer.stdin.fileno(), INPUT[:100_000])  # This is more than a pipe holds.
        writer.stderr.readline()  # It has met its first error.
        time.sleep(0.5)
        while writer.poll() is None and not is_readable(writer.stdout, 1.2):
            writer.send_signal(signal.SIGTERM)
        output = writer.stdout.read()
        assert writer.wait(60) == 3
    finally:
        writer.kill()
    assert handed_back(output) == INPUT[: 64 * 1024] + b"\n"


def test_signal_during_the_hand_back():
    # The first read takes all that there's room for, and handing that back overfills the pipe.
    options = ["--memory", "64K", "--patience", "0s", "--inject", "create:1-"]
    with open("input", "wb") as file:
        file.write(INPUT)
    with open("input", "rb") as source:
        writer = subprocess.Popen(
            write_command(new_folders(), *options),
            stdin=source,
            stdout=subprocess.PIPE,
            stderr=subprocess.DEVNULL,
        )
    try:
        assert is_readable(writer.stdout, 60)
        writer.send_signal(signal.SIGTERM)
        time.sleep(0.2)
        output = writer.stdout.read()
        assert writer.wait(60) == 3
    finally:
        writer.kill()
    assert handed_back(output) == INPUT[: 64 * 1024] + b"\n"


def check_keeps_what_it_cant_hand_back(start):
    """`start` runs a writer whose output fails. It holds more than a pipe takes."""
    with open("input", "wb") as file:
        file.write(INPUT)
    folders = new_folders()
    options = ["--memory", "128K", "--patience", "0s", "--inject", "create:1-4:full"]
    with open("input", "rb") as source:
        writer = start(write_command(folders, *options), source)
    try:
        assert writer.wait(60) == 1
    finally:
        writer.kill()
    back = read(folders)
    assert (back.returncode, back.stdout) == (0, INPUT), back.stderr


def test_failed_hand_back():
    def redirected(to):
        shell = ["sh", "-c", f'exec "$@" {to}', "sh"]
        return lambda command, source: subprocess.Popen(shell + command, stdin=source)

    def closed_partway(command, source):
        writer = subprocess.Popen(
            command, stdin=source, stdout=subprocess.PIPE, stderr=subprocess.STDOUT
        )
        assert any(line.startswith(b"unconfirmed") for line in writer.stdout)
        writer.stdout.close()
        return writer

    for start in [redirected(">/dev/full 2>&1"), redirected(">&- 2>&-"), closed_partway]:
        check_keeps_what_it_cant_hand_back(start)


def make_large_input(line_size):
    with open("input", "wb") as file:
        for start in range(0, 70 << 20, 1 << 20):
            # A child's peak includes its parent's, so this never holds much of the input.
            block = bytearray(b"1" * (1 << 20))
            for end in range(line_size - 1 - start % line_size, len(block), line_size):
                block[end] = ord("\n")
            file.write(block)
        file.write(b"\n")


def check_peak(folders, *options, exit_code, megabytes=64):
    """On this input, 70 MiB from a file, a writer stays within 24 MiB of its allowance.

    A longer one takes more: with the default allowance, 2 GB from a pipe took 89 to 138 MiB.
    """
    with open("input", "rb") as source:
        null = subprocess.DEVNULL
        command = write_command(folders, "--memory", f"{megabytes}M", *options)
        writer = subprocess.Popen(command, stdin=source, stdout=null, stderr=null)
    _, status, usage = os.wait4(writer.pid, 0)
    writer.returncode = os.waitstatus_to_exitcode(status)
    assert writer.returncode == exit_code, options
    assert usage.ru_maxrss << 10 < (megabytes + 24) << 20, (options, usage.ru_maxrss)


def check_memory(line_size, *options, exit_code):
    """Fills an allowance of 64 MiB, which is the default."""
    make_large_input(line_size)
    folders = new_folders()
    check_peak(folders, *options, exit_code=exit_code)
    shutil.rmtree(os.path.dirname(folders[0]))


def test_memory():
    # The last of these lines is longer than the allowance, and is handed back as partial.
    for line_size in [1000, 5 << 20, 33 << 20, 60 << 20, 70 << 20]:
        check_memory(line_size, "--inject", "flush:2-3", exit_code=int(line_size > 64 << 20))
        if line_size <= 64 << 20:
            check_memory(line_size, "--inject", "create:1-", "--patience", "0.5s", exit_code=3)


def test_memory_of_a_resume():
    resume = ["--resume", "last", "--after", "0"]
    for line_size in [1000, 60 << 20]:
        make_large_input(line_size)
        folders = new_folders()
        check_peak(folders, exit_code=0)
        check_peak(folders, *resume, exit_code=0)
        check_peak(folders, *resume, exit_code=int(line_size > 1 << 20), megabytes=1)
        with open("input", "r+b") as file:
            file.seek(50 << 20)
            file.write(b"2")
        check_peak(folders, *resume, exit_code=2)
        shutil.rmtree(os.path.dirname(folders[0]))


def test_one_writer_at_a_time():
    folders = new_folders()
    pipe = subprocess.PIPE
    stored = b""
    for round in range(10):
        # After the first round, four writers ask for the run at once.
        options = ["--resume", "last", "--after", str(round)] if round else []
        writers = [
            subprocess.Popen(
                write_command(folders[:: 1 if i % 2 else -1], "--linger", "0s", *options),
                stdin=pipe,
                stdout=pipe,
                stderr=subprocess.DEVNULL,
                bufsize=0,
            )
            for i in range(4 if round else 1)
        ]
        try:
            for i, writer in enumerate(writers):
                with contextlib.suppress(BrokenPipeError):  # It has been refused already.
                    writer.stdin.write(b"%d\n" % i)
            answers = [writer.stdout.readline() for writer in writers]
            assert sorted(answers) == [b""] * (len(writers) - 1) + [b"ack %d\n" % (round + 1)]
            assert all(w.wait(60) == 2 for w, answer in zip(writers, answers) if not answer)
            stored += b"%d\n" % answers.index(max(answers))
            late = write_command(folders, "--resume", "last", "--after", "0")
            assert subprocess.run(late, input=b"", capture_output=True, timeout=60).returncode == 2
        finally:
            for writer in writers:
                writer.kill()
                writer.wait()
    assert read(folders).stdout == stored


def start_trim(folders):
    return subprocess.Popen([PROGRAM, "trim", *folders], stdout=subprocess.PIPE)


def freed_by(trim):
    output, _ = trim.communicate(timeout=60)
    return int(output.removeprefix(b"freed ").removesuffix(b" bytes\n"))


def test_trims_at_once():
    folders = new_folders()
    command = write_command(folders, "--memory", "2", "--patience", "0s")
    for _ in range(100):
        subprocess.run([*command, "--inject", "flush:4-"], input=b"1\n2\n", capture_output=True)
        subprocess.run([*command, "--resume", "last", "--after", "1"], input=b"", check=True)
    trims = [start_trim(folders) for _ in range(4)]
    assert sum(freed_by(trim) for trim in trims) + freed_by(start_trim(folders)) == 200 * 4096
    assert zero_untrusted_bytes(folders) == 0 and read(folders).stdout == b"1\n" * 100


def has_leases():
    """Without them, nobody can ask whether a file is open for writing."""
    open("leased", "w").close()
    with open("leased") as file, contextlib.suppress(OSError):
        return fcntl.fcntl(file, fcntl.F_SETLEASE, fcntl.F_RDLCK) == 0


def test_trims_beside_a_writer():
    if not has_leases():
        return skip("this file system has no leases, so no live writer was trimmed")

    folders = new_folders()
    links, _ = new_folders()
    pipe = subprocess.PIPE
    command = write_command(folders, "--memory", "512", "--inject", "flush:1")
    null = subprocess.DEVNULL
    writer = subprocess.Popen(command, stdin=pipe, stdout=pipe, stderr=null, bufsize=0)
    try:
        writer.stdin.write(LINES[0])
        assert writer.stdout.readline() == b"ack 1\n"
        for name in os.listdir(folders[0]):
            os.link(os.path.join(folders[0], name), os.path.join(links, name))

        # The writer is busy with each stretch of lines while it's trimmed, under both names.
        freed = 0
        for start in range(1, len(LINES), 500):
            writer.stdin.write(b"".join(LINES[start : start + 500]))
            freed += sum(freed_by(trim) for trim in [start_trim(folders), start_trim([links])])
        output, _ = writer.communicate(timeout=60)
        assert writer.returncode == 0 and output.endswith(b"ack %d\n" % len(LINES))
    finally:
        writer.kill()
    back = read(folders)
    assert (freed, back.returncode, back.stdout) == (4096, 0, INPUT), back.stderr


def handed_back(output):
    return b"".join(line.split(b" ", 1)[1] for line in output.splitlines(keepends=True))


def is_readable(stream, seconds):
    return bool(select.select([stream], [], [], seconds)[0])


test_failing_system_calls()
test_read_error_on_one_label()
test_hung_flush_of_a_folder()
test_file_size_limit()
test_kills()
test_memory()
test_memory_of_a_resume()
test_one_writer_at_a_time()
test_trims_at_once()
test_trims_beside_a_writer()
test_intake_stops_at_the_allowance()
test_signal_during_the_hand_back()
test_failed_hand_back()
