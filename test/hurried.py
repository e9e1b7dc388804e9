"""Runs the example client with its long waits made SPEED times shorter, so that minutes can be
tested in seconds. slow/real_time.sh sets that to 1."""
import os
import runpy
import socket
import subprocess
import sys
import time
from concurrent.futures import ThreadPoolExecutor
from subprocess import PIPE

sys.dont_write_bytecode = True
import resuming

SPEED = int(os.environ.get("SPEED", 10))


class Client(resuming.Client):
    def __init__(self, request, port=resuming.PORT):
        command = [sys.executable, __file__, f"127.0.0.1:{port}", request]
        subprocess.Popen.__init__(self, command, stdin=PIPE, stdout=PIPE, stderr=PIPE)
        resuming.children.append(self)


def wait(seconds):
    time.sleep(seconds / SPEED)


def run_together(checks, time_limit):
    with ThreadPoolExecutor(len(checks)) as threads, resuming.running_relay(time_limit):
        for check, job in [(check, threads.submit(*check)) for check in checks]:
            job.result()
            print(f"{check[0].__name__}{check[1:]} passed", flush=True)


class HurriedSocket(socket.socket):
    def setsockopt(self, level, option, value):
        if level == socket.IPPROTO_TCP and option in [socket.TCP_KEEPIDLE, socket.TCP_KEEPINTVL]:
            value = max(value // SPEED, 1)
        super().setsockopt(level, option, value)

    def settimeout(self, seconds):
        # A slow machine needs the short ones as they are.
        super().settimeout(seconds / SPEED if seconds and seconds >= 60 else seconds)


if __name__ == "__main__":
    socket.socket = HurriedSocket
    sleep = time.sleep
    time.sleep = lambda seconds: sleep(seconds / SPEED)
    runpy.run_path(resuming.MEET)
