#!/usr/bin/env python3
"""Has strace hold up a drive's removals for 70 s during a MOVE. Run `stet build` first."""
import os, pathlib, subprocess, sys, tempfile, time

TOP = pathlib.Path(__file__).resolve().parent.parent
os.environ.setdefault("PROGRAM", str(TOP / "tmp/main"))
os.environ.setdefault("PORT", "7403")
sys.path.insert(0, str(TOP / "test"))
import run
from run import PIECE, Phone, Video, done, holds, manage, with_server

DELAY = 70


def main():
    video = Video("First steps.mov", 3 * PIECE)
    for drive in "ab":
        manage(f"ADD {drive} {video.size}")
    Phone("ann").upload(video, 0, video.count)
    Phone("ann").wait_for("protected", video)
    manage(f"ADD c {video.size}")

    folder = os.path.abspath(f"data/drives/a/{video.id}")
    delay = ["-e", "trace=unlinkat", "-e", f"inject=unlinkat:delay_enter={DELAY}s"]
    tracer = subprocess.Popen(["strace", "-qf", "-p", str(run.server.pid), "-P", folder, *delay])
    try:
        time.sleep(1)
        there = Phone("admin").ask("MOVE a c")
        back = Phone("admin").ask("MOVE c a")
        done(f"moved it there and back: {there}, {back}")
        time.sleep(DELAY)
    finally:
        tracer.terminate()
        tracer.wait()

    manage("FAIL b")
    Phone("bo").download(video)
    assert there == [f"COPIED {video.id}", "OK 1"] and back == [f"LEFT {video.id} fault", "OK 0"]
    Phone("bo").wait_for("protected", video)
    assert holds("a") == video.size
    done("downloaded it without b, and rebuilt it on a")


with tempfile.TemporaryDirectory() as scratch:
    os.chdir(scratch)
    with_server(main)
