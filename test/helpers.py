"""Shared by the scripts beside it, which run in an empty folder with the built program in $PROGRAM."""
import json
import os
import resource
import signal
import socket
import subprocess
import time

PROGRAM = os.environ["PROGRAM"]
os.environ["CONSENT_SOCKET"] = "socket"


def attempt(*words, timeout=300):
    return subprocess.run([PROGRAM, *words], capture_output=True, text=True, timeout=timeout)


def consent(*words, code=0, timeout=300):
    """Checks the command's exit code, and returns what it printed."""
    result = attempt(*words, timeout=timeout)
    assert result.returncode == code, (words, result)
    return result.stdout


def eventually(what, test, timeout=30):
    deadline = time.monotonic() + timeout
    while not test():
        assert time.monotonic() < deadline, what
        time.sleep(0.02)


def limit_open_files(count):
    resource.setrlimit(resource.RLIMIT_NOFILE, (count, count))


def allow_most_open_files():
    """Raises this script's limit as far as it goes, and returns that."""
    _, most = resource.getrlimit(resource.RLIMIT_NOFILE)
    limit_open_files(most)
    return most


class Daemon(subprocess.Popen):
    """Starts the daemon and waits until it answers. The end of a `with` block stops it."""

    def __init__(self, data="data", jobs=None, open_files=None, memory=None, log=None, timeout=30):
        super().__init__(
            [PROGRAM, "serve", "--data", data] + (["--jobs", str(jobs)] if jobs else []),
            env={**os.environ, "STET_MEMORY": memory} if memory else None,
            stderr=log or open("log", "w"),
            preexec_fn=(lambda: limit_open_files(open_files)) if open_files else None,
        )
        try:
            eventually("the daemon starts", self.is_answering, timeout)
        except BaseException:
            self.kill()
            raise

    def is_answering(self):
        assert self.poll() is None, open("log").read()
        return attempt("copies").returncode == 0

    def __exit__(self, *_):
        self.send_signal(signal.SIGCONT)
        self.terminate()
        self.wait()


def request_line(**request):
    return json.dumps(request).encode() + b"\n"


def connect(sent, timeout=300):
    """Sends these bytes to the daemon directly, which costs less than a process."""
    connection = socket.socket(socket.AF_UNIX)
    connection.connect("socket")
    connection.settimeout(timeout)
    connection.sendall(sent)
    return connection
