#!/usr/bin/env python3
"""Recovers 5,000 small videos, which has to take under a minute, and moves them. Run `stet build` first."""
import concurrent.futures, os, pathlib, sys, tempfile, time

TOP = pathlib.Path(__file__).resolve().parent.parent
os.environ.setdefault("PROGRAM", str(TOP / "tmp/main"))
os.environ.setdefault("PORT", "7402")
sys.path.insert(0, str(TOP / "test"))
from run import Phone, Video, done, lose_disk, manage, move, with_server


def main():
    for drive in "abc":
        manage(f"ADD {drive} {1 << 30}")
    ann, clips = Phone("ann"), [Video(f"{number}.mov", 20 + number) for number in range(5000)]
    for clip in clips:
        ann.upload(clip, 0, 1)
    listed = sorted(f"VIDEO {clip.id} protected {clip.size} 1 {clip.title}" for clip in clips)
    ann.wait_for_list(listed)
    done("stored them")
    assert len(ann.safe_ids()) == 5000
    done("called them safe")

    lose_disk("a")
    bo, began, slowest = Phone("bo"), time.monotonic(), 0
    with concurrent.futures.ThreadPoolExecutor() as pool:
        reply = pool.submit(Phone("admin").ask, "RECOVER")
        while not reply.done():
            asked = time.monotonic()
            bo.ask("DRIVES")
            slowest = max(slowest, time.monotonic() - asked)
            time.sleep(0.01)
    assert reply.result() == sorted(f"FOUND {clip.id}" for clip in clips) + ["OK 5000"]
    assert time.monotonic() - began < 60 and slowest < 1
    done(f"recovered them, and kept no other request waiting over {slowest:.2f} s")

    bo.wait_for_list(listed)
    done("rebuilt them")

    manage(f"ADD d {1 << 30}")
    slowest = move("b", "d", [clip.id for clip in clips], lambda: bo.ask("DRIVES"))
    assert slowest < 1
    done(f"moved them, and kept no other request waiting over {slowest:.2f} s")


with tempfile.TemporaryDirectory() as scratch:
    os.chdir(scratch)
    with_server(main)
