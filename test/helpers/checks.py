"""Runs checks that start example clients."""
import contextlib
import signal
from concurrent.futures import ThreadPoolExecutor

from .clients import kill_clients
from .relay import running_relay


@contextlib.contextmanager
def time_limit(seconds):
    """Fails if the block takes too long. However it ends, no client is left running."""

    def time_out(*_):
        raise AssertionError(f"it took over {seconds} seconds")

    signal.signal(signal.SIGALRM, time_out)
    signal.alarm(seconds)
    try:
        yield
    finally:
        signal.alarm(0)
        kill_clients()


def run_together(checks, seconds):
    """Runs checks side by side on a new relay. Each is a function followed by its arguments."""
    with ThreadPoolExecutor(len(checks)) as threads, running_relay(), time_limit(seconds):
        for check, job in [(check, threads.submit(*check)) for check in checks]:
            job.result()
            print(f"{check[0].__name__}{check[1:]} passed", flush=True)
