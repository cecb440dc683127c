#!/usr/bin/env python3
# Cancels `limit --pages` with real signals. A simulated machine has no reader that's slow.
import os
import signal
import subprocess
from signal import SIGINT, SIGTERM

with open("printer", "w") as profile:
    profile.write("paper thin 300\ntrade 0 0\ntrade 60 0\ntrade 160 60\ntrade 255 150\n")

# If this script was started with SIGINT ignored, the program would ignore it too.
signal.signal(SIGINT, signal.default_int_handler)


def page(width, height, pixel):
    header = b"P7\nWIDTH %d\nHEIGHT %d\nDEPTH 4\nMAXVAL 255\nTUPLTYPE CMYK\nENDHDR\n"
    return header % (width, height) + pixel * (width * height)


# Writes a job with pages of these sizes, and returns each page as it should come out.
def write_job(sizes):
    with open("job.pam", "wb") as job:
        job.writelines(page(*size, b"ddd(") for size in sizes)
    return [page(*size, b"PPP<") for size in sizes]


def start(pages="job.pam", stdout=subprocess.PIPE, **options):
    command = [os.environ["PROGRAM"], "limit", "printer", "--paper", "thin", "--pages", pages]
    return subprocess.Popen(command, stdout=stdout, stderr=subprocess.PIPE, **options)


def expect_end_by(kind, run, seconds=10):
    try:
        assert run.wait(seconds) == -kind, f"it ended with {run.returncode}, and not by {kind!r}"
    finally:
        run.kill()
    assert run.stderr.read() == b""


def an_a4_page_is_finished(kind):
    first, _ = write_job([(4961, 7016), (2, 2)])
    run = start()
    printed = run.stdout.read(71_000_000)
    run.send_signal(kind)
    printed += run.stdout.read()
    assert printed == first, f"it wrote {len(printed)} bytes, and the page has {len(first)}"
    expect_end_by(kind, run)


for kind in (SIGTERM, SIGINT):
    an_a4_page_is_finished(kind)
