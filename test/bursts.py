#!/usr/bin/env python3
"""Starts hundreds of adds or gets at once, under a real limit on open files.

slow/bursts.sh runs this with FULL=1, for larger files and more jobs."""
import collections
import concurrent.futures
import contextlib
import json
import os
import random
import signal
import socket
import subprocess
import tempfile
import threading
import time

from helpers import PROGRAM, Daemon, allow_most_open_files, connect, consent, request_line

FULL = "FULL" in os.environ


@contextlib.contextmanager
def serving(open_files, size, jobs=2, memory="2G"):
    """Mere speaks in `a`, Tama in `b`, and Ana in `c`, which has `size` bytes."""
    with tempfile.TemporaryDirectory(dir=".") as folder, contextlib.chdir(folder):
        with Daemon(jobs=jobs, open_files=open_files, memory=memory) as daemon:
            texts = [b"he korero", b"he karakia", os.urandom(size)]
            for name, speaker, text in zip("abc", ["Mere", "Tama", "Ana"], texts):
                with open(name, "wb") as file:
                    file.write(text)
                consent("add", name, name, "--speaker", speaker)
                consent("permit", speaker, "--recording", name, "--use", "teaching")
            yield daemon


@contextlib.contextmanager
def at_once(daemon, commands, pause=0):
    """Holds the daemon until all of the clients have started, and checks that they all succeed."""
    daemon.send_signal(signal.SIGSTOP)
    errors = open("errors", "a")
    clients = [subprocess.Popen([PROGRAM, *words], stdout=subprocess.DEVNULL, stderr=errors) for words in commands]
    try:
        time.sleep(pause)
        daemon.send_signal(signal.SIGCONT)
        yield
        codes = collections.Counter(client.wait(300) for client in clients)
        assert codes == {0: len(clients)}, (codes, open("errors").readline())
    finally:
        for client in clients:
            client.kill()
            client.wait()


def add(n):
    return ["add", f"tape-{n}", "c", "--speaker", "Ana"]


def get(n):
    return ["get", "c", "--use", "teaching", "--to", "Kura", "--out", f"copy-{n}"]


def queue_jobs(count, seconds):
    names = [f"job-{n}" for n in range(count)]
    for name in names:
        consent("run", name, "--use", "teaching", "--input", "a", "--", "sleep", seconds)
    return names


def an_import_fails_nothing(command, count, speaker):
    with serving(1024, 20_000_000 if FULL else 2_000_000) as daemon:
        jobs = queue_jobs(200, "1") if FULL else queue_jobs(40, "0.1")
        with at_once(daemon, [command(n) for n in range(count)]):
            consent("withdraw", speaker)
            if speaker == "Mere":
                assert not [folder for folder, _, _ in os.walk("data/scratch") if folder.endswith("inputs")]
        if speaker == "Tama":
            for name in jobs:
                consent("wait", name)
        assert "\tfailed\t" not in consent("list")


def converse(kind, n, text, go):
    """A client with no process of its own. A transfer stalls halfway until `go` is set."""
    request = {
        "add": {"name": f"tape-{n}", "speakers": ["Ana"], "size": len(text)},
        "get": {"name": "c", "use": "teaching", "recipient": "Kura"},
        "run": {"name": f"more-{n}", "use": "teaching", "inputs": ["c"], "command": ["true"]},
        "withdraw": {"speaker": "Tama"},
    }[kind]
    with connect(request_line(request=kind, **request)) as connection, connection.makefile("rb") as replies:
        reply = json.loads(replies.readline())
        if reply == "ready":
            connection.sendall(memoryview(text)[: len(text) // 2])
            go.wait()
            connection.sendall(memoryview(text)[len(text) // 2 :])
        elif "sending" in reply:
            go.wait()
            assert replies.read(len(text)) == text
        else:
            return reply
        connection.sendall(b'"whole"\n')
        return json.loads(replies.readline())


def any_crowd_is_served(seed, open_files, memory, room):
    """Draws --jobs, how much of the room for waits is taken, and what the crowd asks for."""
    rng = random.Random(seed)
    jobs, waits = rng.choice([1, 2, 20, 1000]), rng.choice([0, room // 2, room - 1])
    weights = rng.choice([(20, 0, 1, 1), (0, 20, 1, 1), (5, 5, 1, 1), (5, 5, 0, 20)])
    kinds = rng.choices(["add", "get", "run", "withdraw"], weights, k=room * 5 // 2)
    print(f"seed {seed}: {open_files} open files, {memory}, {jobs} jobs, {waits} waits, {weights}")

    with serving(open_files, 400_000, jobs, memory), contextlib.ExitStack() as stack:
        names = queue_jobs(min(6 * jobs, open_files // 10, 100), "0.3")
        consent("run", "long", "--use", "teaching", "--input", "a", "--", "sleep", "300")
        waiting = [stack.enter_context(connect(request_line(request="wait", name="long"))) for _ in range(waits)]

        text, go = open("c", "rb").read(), threading.Event()
        with concurrent.futures.ThreadPoolExecutor(len(kinds)) as pool:
            replies = [pool.submit(converse, kind, n, text, go) for n, kind in enumerate(kinds)]
            time.sleep(1)
            go.set()
        for reply in replies:
            assert "done" in reply.result(), reply.result()

        consent("cancel", "long")
        assert all(b"it was canceled" in connection.recv(1000) for connection in waiting)
        for name in names + [f"more-{n}" for n, kind in enumerate(kinds) if kind == "run"]:
            with connect(request_line(request="wait", name=name)) as connection:
                assert b"is ready" in (reply := connection.recv(1000)), reply


def a_full_backlog_only_delays():
    """The kernel queues only so many connections for the daemon, and other clients have to wait."""
    with serving(1024, 10) as daemon:
        daemon.send_signal(signal.SIGSTOP)
        with contextlib.suppress(BlockingIOError):
            while True:
                with socket.socket(socket.AF_UNIX, socket.SOCK_STREAM | socket.SOCK_NONBLOCK) as connection:
                    connection.connect("socket")
        with at_once(daemon, [add(0), get(0), ["withdraw", "Tama"]], pause=12):
            pass


most_files = allow_most_open_files()

for command, count in [(add, 400), (get, 500)]:
    for speaker in ["Tama", "Mere"]:
        an_import_fails_nothing(command, count, speaker)

# Each is a limit on open files, one on memory, and the room for waits that README.md gives them.
limits = [(64, "2G", 16), (256, "2G", 64), (1024, "2G", 256), (most_files, "32M", 128)]
for seed in range(48 if FULL else 8):
    any_crowd_is_served(seed, *limits[seed % len(limits)])

a_full_backlog_only_delays()
