#!/usr/bin/env python3
"""Opens more waits than the daemon has room for, under real limits on open files."""
import collections
import os
import resource
import subprocess
import time

PROGRAM = os.environ["PROGRAM"]
os.environ["CONSENT_SOCKET"] = "socket"


def consent(*words):
    result = subprocess.run([PROGRAM, *words], capture_output=True, text=True, timeout=5)
    assert result.returncode == 0, (words, result)
    return result.stdout


def eventually(what, test):
    deadline = time.monotonic() + 30
    while not test():
        assert time.monotonic() < deadline, what
        time.sleep(0.05)


def start(open_files):
    log = f"log-{open_files}"
    daemon = subprocess.Popen(
        [PROGRAM, "serve", "--data", f"data-{open_files}"],
        stderr=open(log, "w"),
        preexec_fn=lambda: resource.setrlimit(resource.RLIMIT_NOFILE, (open_files, open_files)),
    )
    eventually("the daemon starts", lambda: "listening" in open(log).read())
    return daemon


def run(name, *command):
    consent("permit", "Mere", "--recording", "story", "--use", "teaching")
    consent("run", name, "--use", "teaching", "--input", "story", "--", *command)


def start_jobs():
    with open("story.wav", "w") as file:
        file.write("he kōrero\n")
    consent("add", "story", "story.wav", "--speaker", "Mere")
    run("done", "cat", "story")
    consent("wait", "done")
    run("long", "sleep", "60")


def others_are_answered():
    assert consent("wait", "done") == "done is ready\n"
    assert "long\tpending" in consent("list")
    assert "stopped\tjob 1\tlong\n" in consent("withdraw", "Mere")
    run("next", "sleep", "0.5")
    assert consent("wait", "next") == "next is ready\n"


def real_clients(count, room):
    errors = open("errors", "a")
    clients = [subprocess.Popen([PROGRAM, "wait", "long"], stderr=errors) for _ in range(count)]
    try:
        consent("copies")
        codes = lambda: collections.Counter(client.poll() for client in clients)
        eventually("the rest are turned away", lambda: codes() == {None: room, 3: count - room})
        assert open("errors").read().count("too many are waiting") == count - room

        others_are_answered()
        eventually("the waits are answered", lambda: codes() == {1: room, 3: count - room})
    finally:
        for client in clients:
            client.kill()
            client.wait()


daemon = start(1024)
try:
    start_jobs()
    real_clients(1100, room=256)
finally:
    daemon.terminate()
    daemon.wait()
