#!/usr/bin/env python3
"""Runs the built program on a large recording, a large ledger, and many clients at once."""
import collections
import concurrent.futures
import filecmp
import json
import os
import subprocess
import time

from helpers import Daemon, attempt, connect, consent, request_line

SCALE = int(os.environ.get("SCALE", "1"))


def exchange(sent, timeout=None):
    """Talks to the socket directly, and returns the last reply."""
    with connect(sent, timeout) as connection:
        return json.loads(connection.makefile().readlines()[-1])


def ask(then=b"", **request):
    reply = exchange(request_line(**request) + then)
    assert "done" in reply, (request, reply)
    return reply["done"]


def timed(what, action):
    began = time.monotonic()
    result = action()
    print(f"{what}: {time.monotonic() - began:.2f} s")
    return result


def bad_requests_change_nothing():
    before = consent("list")
    for line in [
        b"\xff",
        b'{"request":"withdraw","speaker":"mere","use":["teaching"]}',
        b'{"request":"add","name":"../x","speakers":["mere"],"size":0}',
        b'{"request":"add","name":"x","speakers":[],"size":0}',
        b'{"request":"add","name":"x","speakers":["mere"],"size":1}\nlonger than it said',
        b'{"request":"add_speaker","recording":"story","speakers":[]}',
        b'{"request":"run","name":"x","use":"teaching","inputs":[],"command":["true"]}',
    ]:
        assert "failed" in exchange(line + b"\n"), line
    assert consent("list") == before


def large_recording():
    with open("long.wav", "wb") as file:
        for _ in range(128 * SCALE):
            file.write(os.urandom(1 << 20))
    timed("add", lambda: consent("add", "long", "long.wav", "--speaker", "mere"))
    ask(request="permit", speaker="mere", recordings=["long"], uses=["teaching"])
    ask(request="run", name="same", use="teaching", inputs=["long"], command=["cat", "long"])
    timed("job", lambda: ask(request="wait", name="same"))
    timed("get", lambda: consent("get", "same", "--use", "teaching", "--to", "kura", "--out", "same"))
    assert filecmp.cmp("long.wav", "same", shallow=False)

    ask(request="run", name="again", use="teaching", inputs=["same"], command=["cat", "same"])
    assert "set aside" in timed("withdraw", lambda: ask(request="withdraw", speaker="mere"))
    assert os.listdir("data/derived") == os.listdir("data/scratch") == []


def fetch_when_ready(name):
    attempt("wait", name)
    return attempt("get", name, "--use", "teaching", "--to", "kura", "--out", name)


def withdrawals_race_with_jobs():
    with concurrent.futures.ThreadPoolExecutor(8) as pool:
        for trial in range(40):
            ask(request="permit", speaker="mere", recordings=["story"], uses=["teaching"], again=True)
            names = [f"clip-{trial}-{n}" for n in range(8)]
            for name in names:
                ask(request="run", name=name, use="teaching", inputs=["story"], command=["cat", "story"])
            fetches = [pool.submit(fetch_when_ready, name) for name in names]
            time.sleep(trial * 0.002)
            report = ask(request="withdraw", speaker="mere", recordings=["story"])
            assert os.listdir("data/derived") == os.listdir("data/scratch") == []
            for name, fetch in zip(names, fetches):
                was_kept = fetch.result().returncode == 0
                assert was_kept == os.path.exists(name)
                assert not was_kept or f"\t{name}\tteaching\tkura\t" in report
            assert ask(request="withdraw", speaker="mere", recordings=["story"]) == report


def large_ledger():
    for n in range(500 * SCALE):
        name, speaker = f"tape-{n}", f"speaker {n % 100}"
        ask(request="add", name=name, speakers=[speaker], size=8, then=b'%8d"whole"\n' % n)
        ask(request="permit", speaker=speaker, recordings=[name], uses=["research", "teaching"])
        ask(request="run", name=f"text-{n}", use="research", inputs=[name], command=["cat", name])
    for n in range(500 * SCALE):
        ask(request="wait", name=f"text-{n}")
    for n in range(100):
        report = ask(request="withdraw", speaker=f"speaker {n}", uses=["research"])
        assert report.count("set aside") == 5 * SCALE


def large_account():
    """One speaker has many recordings, a copy of each, and a withdrawal for each."""
    names = [f"kuia-{n}" for n in range(300 * SCALE)]
    for name in names:
        ask(request="add", name=name, speakers=["kuia"], size=2, then=b'hi"whole"\n')
    ask(request="permit", speaker="kuia", recordings=names, uses=["teaching"], note="form 12")
    numbers = []
    for n, name in enumerate(names):
        receipt = consent("get", name, "--use", "teaching", "--to", f"kura {n % 12}", "--out", name)
        numbers.append(receipt.split()[-1])
    for name in names:
        ask(request="withdraw", speaker="kuia", recordings=[name], uses=["teaching"])

    everything = [word for name in names for word in ["--recording", name]]
    timed("permit", lambda: consent("permit", "kuia", *everything, "--use", "research"))
    consent("permit", "kuia", *everything, "--use", "teaching", code=1)
    assert timed("open copies", lambda: consent("copies", "--open")).count("\tkuia-") == len(names)
    timed("settle", lambda: consent("settle", *numbers, "--note", "returned"))
    assert "\tkuia-" not in consent("copies", "--open")

    account = timed("account", lambda: consent("account", "kuia"))
    kinds = collections.Counter(line.split("\t")[0] for line in account.splitlines())
    each = len(names)
    assert kinds == {"permits": each, "gave": 2 * each, "withdrew": each, "settled": each}, kinds
    return account


def many_speakers():
    """A recording with a running job gains a crowd, and is then told of them again."""
    ask(request="add", name="hui", speakers=["mere"], size=2, then=b'hi"whole"\n')
    ask(request="permit", speaker="mere", recordings=["hui"], uses=["teaching"])
    ask(request="run", name="minutes", use="teaching", inputs=["hui"], command=["sleep", "60"])
    names = [f"guest {n}" for n in range(50_000 * SCALE)]
    for _ in range(2):
        report = timed("add-speaker", lambda: ask(request="add_speaker", recording="hui", speakers=names))
        *permits, job = [line.split("\t") for line in report.splitlines()]
        assert [line[1] for line in permits] == sorted(names) and job[::2] == ["stopped", "minutes"]
    slips = [name.replace(" ", "") for name in names]
    line = request_line(request="add_speaker", recording="hui", speakers=slips)
    assert timed("alike speakers", lambda: exchange(line))["refused"].count("is like") == len(names)
    assert os.listdir("data/scratch") == []
    assert "stopped\t" in consent("account", names[-1])

    shown = consent("show", "hui")
    assert [line.split("\t")[1] for line in shown.splitlines()[2:]] == ["mere", *names]
    return shown


def unread_log_holds_nothing_up():
    daemon = Daemon(jobs=4, log=subprocess.PIPE)
    try:
        for _ in range(5000):
            assert "failed" in exchange(b"this is logged\n", timeout=20)
        assert "done" in exchange(b'{"request":"withdraw","speaker":"mere"}\n', timeout=20)
    finally:
        daemon.kill()
        daemon.wait()


with Daemon(jobs=4) as daemon:
    ask(request="add", name="story", speakers=["mere"], size=2, then=b'hi"whole"\n')
    bad_requests_change_nothing()
    large_recording()
    timed("races", withdrawals_race_with_jobs)
    timed("large ledger", large_ledger)
    account = timed("large account", large_account)
    shown = many_speakers()
    listing = timed("list", lambda: consent("list"))
    daemon.kill()

with timed("restart", lambda: Daemon(jobs=4, timeout=30 * SCALE)):
    assert consent("list") == listing
    assert consent("account", "kuia") == account
    assert consent("show", "hui") == shown

unread_log_holds_nothing_up()
