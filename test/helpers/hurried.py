"""Runs the example client with its long waits made SPEED times shorter, so that minutes can be
tested in seconds. slow/real_time.sh sets that to 1."""
import os
import runpy
import socket
import time

MEET = os.path.join(os.path.dirname(__file__), "..", "..", "examples", "meet.py")
SPEED = int(os.environ.get("SPEED", 10))


class HurriedSocket(socket.socket):
    def setsockopt(self, level, option, value):
        if level == socket.IPPROTO_TCP and option in [socket.TCP_KEEPIDLE, socket.TCP_KEEPINTVL]:
            value = max(value // SPEED, 1)
        super().setsockopt(level, option, value)

    def settimeout(self, seconds):
        # A slow machine needs the short ones as they are.
        super().settimeout(seconds / SPEED if seconds and seconds >= 60 else seconds)


if __name__ == "__main__":
    socket.socket = HurriedSocket
    sleep = time.sleep
    time.sleep = lambda seconds: sleep(seconds / SPEED)
    runpy.run_path(MEET)
