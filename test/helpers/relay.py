"""Runs the built relay."""
import contextlib
import os
import re
import resource
import subprocess

PROGRAM = os.environ["PROGRAM"]
PORT = int(os.environ["PORT"])


def address_at(port):
    return f"127.0.0.1:{port}"


@contextlib.contextmanager
def running_relay(port=PORT, open_files=None, memory=None):
    def limit_files():
        resource.setrlimit(resource.RLIMIT_NOFILE, (open_files, open_files))

    relay = subprocess.Popen(
        [PROGRAM, "--listen", address_at(port)],
        stdout=subprocess.PIPE,
        preexec_fn=limit_files if open_files else None,
        env={**os.environ, "STET_MEMORY": memory} if memory else None,
    )
    try:
        assert relay.stdout.readline().startswith(b"listening on ")
        yield relay
    finally:
        relay.kill()
        relay.wait()


def megabytes_in(process, measure="VmRSS"):
    """Returns a process's memory, or with "VmHWM" its peak. That's 0 once it has exited."""
    with open(f"/proc/{process.pid}/status") as status:
        size = re.search(rf"{measure}:\s+(\d+)", status.read())
    return int(size[1]) / 1024 if size else 0
