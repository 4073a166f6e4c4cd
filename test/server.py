"""Runs the built server for a script, as $PROGRAM on $PORT. This file isn't a test."""
import os
import subprocess
import time

PORT = int(os.environ["PORT"])
TOKEN, NEIGHBOR_TOKEN = os.urandom(16).hex(), os.urandom(16).hex()


class Server:
    """It runs for the length of a `with` block, and is killed however that ends."""

    def __init__(self, memory=None, **popen_options):
        """`memory` is its STET_MEMORY, such as "256M", in place of the script's own."""
        environment = {**os.environ, "TOKENS": f"ann:{TOKEN},bob:{NEIGHBOR_TOKEN}"}
        if memory:
            environment["STET_MEMORY"] = memory
        self.popen_options = {"env": environment, "stdout": subprocess.PIPE, **popen_options}
        self.stage_began = time.monotonic()

    def __enter__(self):
        self.start()
        return self

    def __exit__(self, *_):
        self.kill()

    def start(self):
        command = [os.environ["PROGRAM"], "--listen", f"127.0.0.1:{PORT}"]
        self.process = subprocess.Popen(command, **self.popen_options)
        assert self.process.stdout.readline().startswith(b"listening on")

    def kill(self):
        self.process.kill()
        self.process.wait()

    def kill_and_restart(self):
        self.kill()
        self.start()

    def memory_mb(self, field):
        """The field is VmRSS for what it uses now, or VmHWM for its peak."""
        with open(f"/proc/{self.process.pid}/status") as status:
            return next(int(line.split()[1]) for line in status if line.startswith(field)) >> 10

    def report(self, stage):
        """Prints the time since the last report, and the peak memory."""
        now = time.monotonic()
        seconds, self.stage_began = now - self.stage_began, now
        print(f"{stage}: {seconds:.1f} s, peak memory {self.memory_mb('VmHWM')} MB", flush=True)
