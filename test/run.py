#!/usr/bin/env python3
"""Takes the built server through a drive's death and its own disk's, with real sockets, files and sizes.

PROGRAM and PORT come from the test runner. The arguments, both optional, are the size of the large
video and of a piece, in bytes. A step fails if it takes over five minutes, unless PATIENT is set.

The server closes a connection that's idle for a minute, so none is kept across a step that it has no
part in.
"""
import concurrent.futures, contextlib, glob, hashlib, os, random, shutil, socket, subprocess, sys, time

PORT = int(os.environ["PORT"])
SIZE = int(sys.argv[1]) if len(sys.argv) > 1 else (100 << 20) + 12345
PIECE = int(sys.argv[2]) if len(sys.argv) > 2 else 4 << 20
PATIENCE = None if "PATIENT" in os.environ else 300  # in seconds
TOKENS = {name: os.urandom(16).hex() for name in ["admin", "ann", "bo"]}
NOISE = random.Random(1).randbytes(2 * PIECE)


class Video:
    """Makes up each piece when it's asked for, so that a video needn't fit in memory."""

    def __init__(self, title, size):
        self.title, self.size, self.count = title, size, -(-size // PIECE)
        whole = hashlib.sha256()
        for index in range(self.count):
            whole.update(self.piece(index))
        self.id = whole.hexdigest()

    def piece(self, index):
        start = random.Random(f"{self.title} {index}").randrange(PIECE)
        return NOISE[start : start + min(PIECE, self.size - index * PIECE)]


class Phone:
    def __init__(self, name):
        self.socket = socket.create_connection(("127.0.0.1", PORT), timeout=PATIENCE)
        self.replies = self.socket.makefile("rb")
        self.expect(f"HELLO {TOKENS[name]}", f"OK {name}")

    def ask(self, line, body=b""):
        self.socket.sendall(line.encode() + b"\n" + body)
        lines = []
        while not lines or not lines[-1].startswith(("OK", "ERR")):
            lines.append(self.replies.readline().decode().rstrip("\n"))
            assert lines[-1], f"no reply to {line}"
        return lines

    def expect(self, line, reply, body=b""):
        got = self.ask(line, body)
        assert got == [reply], f"{line} gave {got}, not {reply}"

    def upload(self, video, start, end):
        self.expect(f"BEGIN {video.id} {video.size} {video.title}", f"OK {start} {video.count} {PIECE}")
        for index in range(start, end):
            piece = video.piece(index)
            self.expect(f"PUT {video.id} {index} {len(piece)}", f"OK {index + 1}", piece)

    def get(self, video, index):
        piece = video.piece(index)
        self.expect(f"GET {video.id} {index}", f"OK {len(piece)}")
        assert self.replies.read(len(piece)) == piece, f"piece {index} of {video.title} is wrong"

    def download(self, video):
        for index in range(video.count):
            self.get(video, index)

    def stage(self, video):
        return self.ask(f"STATUS {video.id}")[0].split()[1]

    def wait_for(self, stage, video):
        wait_until(lambda: self.stage(video) == stage, 0.05, f"{video.title} never became {stage}")

    def wait_for_list(self, rows):
        wait_until(lambda: self.ask("LIST")[:-1] == rows, 0.2, "LIST never came right")

    def safe_ids(self):
        return [line.split()[1] for line in self.ask(f"SPACE {1 << 50}")[:-1]]


def wait_until(condition, pause, complaint):
    began = time.monotonic()
    while not condition():
        assert PATIENCE is None or time.monotonic() - began < PATIENCE, complaint
        time.sleep(pause)


def manage(*requests):
    for request in requests:
        Phone("admin").expect(request, "OK")


def fail_every_drive():
    manage(*(f"FAIL {row.split()[1]}" for row in Phone("bo").ask("DRIVES")[:-1]))


def start_server():
    global server
    command = [os.environ["PROGRAM"], "--listen", f"127.0.0.1:{PORT}", "--piece-size", str(PIECE)]
    tokens = ",".join(f"{name}:{token}" for name, token in TOKENS.items())
    server = subprocess.Popen(command, env={**os.environ, "TOKENS": tokens}, stdout=subprocess.PIPE)
    assert server.stdout.readline().startswith(b"listening"), "the server didn't start"


def done(step, clock=[time.monotonic()]):
    print(f"{time.monotonic() - clock[0]:6.1f} s  {step}", flush=True)
    clock[0] = time.monotonic()


def holds(drive):
    total = 0
    for path in glob.glob(f"data/drives/{drive}/{'?' * 64}/*"):
        with contextlib.suppress(FileNotFoundError):
            total += os.path.getsize(path)
    return total


def make_room():
    """A drive comes back full of leftovers, and an upload is waiting for it."""
    old, new = Video("Bathtime.mov", SIZE), Video("Cake.mov", SIZE)
    fail_every_drive()
    manage(f"ADD a {SIZE}", f"ADD b {SIZE}")
    Phone("ann").upload(new, 0, new.count - 1)
    manage(f"DROP {new.id}")
    Phone("ann").upload(old, 0, old.count)
    Phone("ann").wait_for("protected", old)
    done("dropped an upload, and gave its room to another")

    manage(f"ADD c {SIZE}", f"ADD d {SIZE}")
    Phone("ann").upload(new, 0, 0)
    manage("FAIL a")
    Phone("ann").wait_for("protected", old)
    Phone("ann").upload(new, 0, new.count)
    manage("REVIVE a")
    ann = Phone("ann")

    def is_stored():
        assert holds("a") <= SIZE
        return ann.stage(new) == "protected"

    wait_until(is_stored, 0.01, f"{new.title} was never stored")
    assert f"DRIVE a working {SIZE} {holds('a')}" in ann.ask("DRIVES")
    done("cleared a drive that came back, for a waiting upload")


def move(old, new, ids, meanwhile):
    """Moves these videos, and returns the longest that `meanwhile` took as that went on."""
    slowest = 0
    with concurrent.futures.ThreadPoolExecutor() as pool:
        reply = pool.submit(Phone("admin").ask, f"MOVE {old} {new}")
        while not reply.done():
            began = time.monotonic()
            meanwhile()
            slowest = max(slowest, time.monotonic() - began)
            time.sleep(0.01)
    assert reply.result() == [f"MOVED {id}" for id in sorted(ids)] + [f"OK {len(ids)}"]
    assert holds(old) == 0
    return slowest


def retire(video):
    """An old drive is emptied onto one that has just the room, and then failed."""
    size, bo = holds("laptop"), Phone("bo")
    manage(f"ADD desk {size}")
    slowest = move("laptop", "desk", [video.id], lambda: bo.get(video, random.randrange(video.count)))
    manage("FAIL laptop")
    assert holds("desk") == size and Phone("ann").safe_ids() == [video.id]
    done(f"retired a drive, and kept no download waiting over {slowest:.2f} s")


def regroup():
    """A video has pieces of a group on both drives of a MOVE, so it's laid out afresh."""
    video = Video("Park.mov", SIZE)
    fail_every_drive()
    manage(*(f"ADD {name} {4 * SIZE}" for name in "xyz"))
    bo = Phone("bo")
    bo.upload(video, 0, video.count)
    bo.wait_for("protected", video)
    slowest = move("x", "y", [video.id], lambda: bo.get(video, random.randrange(video.count)))
    manage("FAIL x")
    assert holds("y") == holds("z") == SIZE and Phone("bo").safe_ids() == [video.id]
    done(f"laid a video out afresh, and kept no download waiting over {slowest:.2f} s")


def lose_disk(*drives):
    server.kill()
    server.wait()
    for folder in ["catalog", "inbox", *(f"drives/{drive}" for drive in drives)]:
        with contextlib.suppress(FileNotFoundError):
            shutil.rmtree(f"data/{folder}")
    start_server()


def recover(video):
    """The server's disk dies, and so does one of the large video's drives."""
    listed = Phone("bo").ask("LIST")[:-1]
    lose_disk("new")
    found = [f"FOUND {row.split()[1]}" for row in listed]
    assert Phone("admin").ask("RECOVER") == found + [f"OK {len(found)}"]
    done("recovered every video, without the catalog or a drive")

    Phone("bo").download(video)
    manage(f"ADD newer {2 * SIZE}")
    Phone("bo").wait_for_list(listed)
    done("downloaded the large one, and rebuilt them")


def main():
    video = Video("First steps.mov", SIZE)
    for name, share in [("attic", 0.6), ("laptop", 0.5), ("stick", 0.3)]:
        manage(f"ADD {name} {int(SIZE * share) + SIZE // 10 + 2 * PIECE}")
    done("made up a video")

    Phone("ann").upload(video, 0, video.count // 2)
    server.kill()
    server.wait()
    start_server()
    ann = Phone("ann")
    ann.upload(video, video.count // 2, video.count)
    done("uploaded it, across a kill")

    ann.wait_for("protected", video)
    done("spread it")
    assert ann.safe_ids() == [video.id]
    done("called it safe")

    shutil.rmtree("data/drives/attic")
    assert ann.safe_ids() == []
    Phone("bo").download(video)
    Phone("ann").wait_for("degraded", video)
    done("downloaded it without the largest drive")

    manage(f"ADD new {2 * SIZE}")
    Phone("ann").wait_for("protected", video)
    assert Phone("ann").safe_ids() == [video.id]
    done("rebuilt it, and called it safe again")
    retire(video)

    # README.md says that the pieces can be joined by hand.
    whole = hashlib.sha256()
    for path in sorted(glob.glob(f"data/drives/*/{video.id}/*.data"), key=os.path.basename):
        with open(path, "rb") as piece:
            whole.update(piece.read())
    assert whole.hexdigest() == video.id
    done("joined its pieces without the server")

    manage(f"ADD large {64 * PIECE}")
    manage(f"ADD larger {65 * PIECE}")

    def round_trip(number):
        phone, clip = Phone("bo"), Video(f"clip {number}.mov", PIECE + 1 + number)
        phone.upload(clip, 0, clip.count)
        phone.wait_for("protected", clip)
        phone.download(clip)

    with concurrent.futures.ThreadPoolExecutor(20) as pool:
        list(pool.map(round_trip, range(20)))
    assert len(Phone("bo").safe_ids()) == 20
    done("served twenty connections at once")

    for row in Phone("bo").ask("DRIVES")[:-1]:
        _, name, status, capacity, used = row.split()
        on_disk = holds(name)
        assert on_disk == int(used) <= int(capacity), f"{row}, with {on_disk} bytes in its folder"

    recover(video)
    make_room()
    regroup()
    server.terminate()
    assert server.wait(10) == 0, "the server didn't stop cleanly"


def with_server(steps):
    start_server()
    try:
        steps()
    finally:
        server.kill()


if __name__ == "__main__":
    with_server(main)
