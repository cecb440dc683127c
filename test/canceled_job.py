#!/usr/bin/env python3
# Cancels `limit --pages` with real signals. A simulated machine has no reader that's slow.
import itertools
import os
import random
import select
import signal
import socket
import subprocess
import time
from signal import SIGINT, SIGTERM

with open("printer", "w") as profile:
    profile.write("paper thin 300\ntrade 0 0\ntrade 60 0\ntrade 160 60\ntrade 255 150\n")

# If this script was started with SIGINT ignored, the program would ignore it too.
signal.signal(SIGINT, signal.default_int_handler)


def page(width, height, pixel):
    header = b"P7\nWIDTH %d\nHEIGHT %d\nDEPTH 4\nMAXVAL 255\nTUPLTYPE CMYK\nENDHDR\n"
    return header % (width, height) + pixel * (width * height)


# Writes a job with pages of these sizes, and returns each page as it should come out.
def write_job(sizes):
    with open("job.pam", "wb") as job:
        job.writelines(page(*size, b"ddd(") for size in sizes)
    return [page(*size, b"PPP<") for size in sizes]


def start(pages="job.pam", stdout=subprocess.PIPE, **options):
    command = [os.environ["PROGRAM"], "limit", "printer", "--paper", "thin", "--pages", pages]
    return subprocess.Popen(command, stdout=stdout, stderr=subprocess.PIPE, **options)


def expect_end_by(kind, run, seconds=10, message=b""):
    try:
        assert run.wait(seconds) == -kind, f"it ended with {run.returncode}, and not by {kind!r}"
    finally:
        run.kill()
    assert run.stderr.readline() == message


def an_a4_page_is_finished(kind):
    first, _ = write_job([(4961, 7016), (2, 2)])
    run = start()
    printed = run.stdout.read(71_000_000)
    run.send_signal(kind)
    printed += run.stdout.read()
    assert printed == first, f"it wrote {len(printed)} bytes, and the page has {len(first)}"
    expect_end_by(kind, run)


def read_waiting(reader):
    printed = bytearray()
    while select.select([reader], [], [], 0)[0] and (more := os.read(reader, 1 << 20)):
        printed += more
    return bytes(printed)


# Returns the descriptors that a pipe, a socket or a file is read from and written to.
def open_output(way):
    if way == "pipe":
        return os.pipe()
    if way == "socket":
        return [end.detach() for end in socket.socketpair()]
    writer = os.open("out.pam", os.O_WRONLY | os.O_CREAT | os.O_TRUNC)
    return os.open("out.pam", os.O_RDONLY), writer


def only_whole_pages_come_out(kind, way, seed):
    draw = random.Random(seed)
    side, count = draw.choice([(3, 5000), (60, 500), (700, 8)])
    pages = write_job([(draw.randint(1, side), draw.randint(1, side)) for _ in range(count)])
    ends = [0, *itertools.accumulate(map(len, pages))]
    reader, writer = open_output(way)

    # The input stays open after the job, so the run can't end before its signal.
    with subprocess.Popen(["cat", "job.pam", "-"], stdin=subprocess.PIPE, stdout=subprocess.PIPE) as cat:
        run = start("-", writer, stdin=cat.stdout, start_new_session=True)
        os.close(writer)
        printed, wanted = b"", draw.randrange(ends[-1])
        while len(printed) < wanted and run.poll() is None:
            printed += os.read(reader, wanted - len(printed))

        # It's paused for the signal, to learn how far it had got. As with Ctrl-C, the C code's
        # process gets the signal too.
        run.send_signal(signal.SIGSTOP)
        os.waitpid(run.pid, os.WUNTRACED)
        printed += read_waiting(reader)
        at_signal = len(printed)
        os.killpg(run.pid, kind)
        run.send_signal(signal.SIGCONT)
        deadline = time.monotonic() + 10
        while run.poll() is None and time.monotonic() < deadline:
            printed += read_waiting(reader)
        expect_end_by(kind, run, 0)

    printed += read_waiting(reader)
    os.close(reader)
    case = f"{kind!r}, {way}, seed {seed}: it had written {at_signal} bytes, and then {len(printed)}"
    assert len(printed) in ends and printed == b"".join(pages)[: len(printed)], case

    # A signal that comes exactly between pages may just miss the start of the next.
    assert not any(at_signal < end < len(printed) for end in ends), case


def it_stops_while_it_waits_for_input(kind, kept):
    run = start("-", stdin=subprocess.PIPE)
    run.stdin.write(page(1, 1, b"ddd(") + page(2, 2, b"ddd(")[:kept])
    run.stdin.flush()
    first = page(1, 1, b"PPP<")
    assert run.stdout.read(len(first)) == first
    run.send_signal(kind)
    expect_end_by(kind, run)
    assert run.stdout.read() == b""


def it_stops_while_it_waits_to_begin_a_page(kind):
    write_job([(2, 2)])
    reader, writer = os.pipe()
    while select.select([], [writer], [], 0)[1]:
        os.write(writer, bytes(select.PIPE_BUF))
    run = start(stdout=writer)
    time.sleep(0.5)
    run.send_signal(kind)
    expect_end_by(kind, run)
    assert not any(read_waiting(reader))


# Returns a run that has been signaled partway through a page, which is too large for its pipe.
def canceled_in_a_page(kind):
    run = start(bufsize=0)
    assert run.stdout.read(1) == b"P"
    run.send_signal(kind)
    return run


def a_page_has_30_seconds_or_until_a_second_sigint():
    first, _ = write_job([(2000, 2000), (2, 2)])
    began = time.monotonic()
    stuck, slow, abandoned, impatient = map(canceled_in_a_page, (SIGTERM, SIGTERM, SIGINT, SIGINT))
    abandoned.stdout.close()
    expect_end_by(SIGINT, abandoned)

    time.sleep(1)
    assert impatient.poll() is None
    impatient.send_signal(SIGINT)
    expect_end_by(SIGINT, impatient)

    time.sleep(10)
    assert slow.stdout.read() == first[1:]
    expect_end_by(SIGTERM, slow)

    expect_end_by(SIGTERM, stuck, 30, b"stopped: the grace period after a signal ran out\n")
    assert time.monotonic() - began >= 30


a_page_has_30_seconds_or_until_a_second_sigint()
for kind in (SIGTERM, SIGINT):
    an_a4_page_is_finished(kind)
    it_stops_while_it_waits_to_begin_a_page(kind)
    for kept in (0, 10, -1):
        it_stops_while_it_waits_for_input(kind, kept)
    for way, seed in itertools.product(("pipe", "socket", "file"), range(20)):
        only_whole_pages_come_out(kind, way, seed)
