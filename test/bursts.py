#!/usr/bin/env python3
"""Starts hundreds of adds or gets at once, under a real limit on open files.

slow/bursts.sh runs this with FULL=1, for larger files and more jobs."""
import collections
import contextlib
import os
import resource
import signal
import subprocess
import tempfile
import time

PROGRAM = os.environ["PROGRAM"]
FULL = "FULL" in os.environ
os.environ["CONSENT_SOCKET"] = "socket"


def consent(*words):
    result = subprocess.run([PROGRAM, *words], capture_output=True, text=True, timeout=300)
    assert result.returncode == 0, (words, result)
    return result.stdout


@contextlib.contextmanager
def serving(open_files, size):
    """Mere speaks in `a`, Tama in `b`, and Ana in `c`, which has `size` bytes."""
    with tempfile.TemporaryDirectory(dir=".") as folder, contextlib.chdir(folder):
        daemon = subprocess.Popen(
            [PROGRAM, "serve", "--data", "data"],
            stderr=open("log", "w"),
            preexec_fn=lambda: resource.setrlimit(resource.RLIMIT_NOFILE, (open_files, open_files)),
        )
        try:
            while "listening" not in open("log").read():
                assert daemon.poll() is None, open("log").read()
                time.sleep(0.02)
            for name, speaker, text in [("a", "Mere", b"he korero"), ("b", "Tama", b"he karakia"), ("c", "Ana", os.urandom(size))]:
                with open(name, "wb") as file:
                    file.write(text)
                consent("add", name, name, "--speaker", speaker)
                consent("permit", speaker, "--recording", name, "--use", "teaching")
            yield daemon
        finally:
            daemon.send_signal(signal.SIGCONT)
            daemon.terminate()
            daemon.wait()


@contextlib.contextmanager
def at_once(daemon, commands):
    """Holds the daemon until all of the clients have started, and checks that they all succeed."""
    daemon.send_signal(signal.SIGSTOP)
    errors = open("errors", "a")
    clients = [subprocess.Popen([PROGRAM, *words], stdout=subprocess.DEVNULL, stderr=errors) for words in commands]
    try:
        daemon.send_signal(signal.SIGCONT)
        yield
        codes = collections.Counter(client.wait(300) for client in clients)
        assert codes == {0: len(clients)}, (codes, open("errors").readline())
    finally:
        for client in clients:
            client.kill()
            client.wait()


def add(n):
    return ["add", f"tape-{n}", "c", "--speaker", "Ana"]


def get(n):
    return ["get", "c", "--use", "teaching", "--to", "Kura", "--out", f"copy-{n}"]


def queue_jobs(count, seconds):
    names = [f"job-{n}" for n in range(count)]
    for name in names:
        consent("run", name, "--use", "teaching", "--input", "a", "--", "sleep", seconds)
    return names


def an_import_fails_nothing(command, count, speaker):
    with serving(1024, 20_000_000 if FULL else 2_000_000) as daemon:
        jobs = queue_jobs(200, "1") if FULL else queue_jobs(40, "0.1")
        with at_once(daemon, [command(n) for n in range(count)]):
            consent("withdraw", speaker)
            if speaker == "Mere":
                assert not [folder for folder, _, _ in os.walk("data/scratch") if folder.endswith("inputs")]
        if speaker == "Tama":
            for name in jobs:
                consent("wait", name)
        assert "\tfailed\t" not in consent("list")


for command, count in [(add, 400), (get, 500)]:
    for speaker in ["Tama", "Mere"]:
        an_import_fails_nothing(command, count, speaker)
