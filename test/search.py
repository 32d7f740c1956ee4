#!/usr/bin/env python3
# Times the built program's search on a terminal, and stops one that would take hours.
import signal, sys

sys.dont_write_bytecode = True
from on_terminal import press, running, write_ring


def seconds_to_list():
    with running(write_ring(100)) as (_, terminal):
        return press(terminal, "f", "No single move helps")


# The best of three leaves out the other scripts, which run beside this one.
seconds = min(seconds_to_list() for _ in range(3))
assert seconds < 1, f"the list of 100 regions took {seconds} s"

for keys, exit_code in [("\x03", 130), ("a" * 30 + "\x03", 130), ("a", -signal.SIGTERM)]:
    with running(write_ring(20_000)) as (program, terminal):
        press(terminal, ">f", "Searching")
        if exit_code < 0:
            press(terminal, keys, "so far")
            program.terminate()
        press(terminal, "" if exit_code < 0 else keys, "r0: s1 s0 s2 s3 s4 s5")
        assert program.wait(10) == exit_code
