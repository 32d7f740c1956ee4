#!/usr/bin/env python3
# Times the built program's search on a terminal, stops one that would take hours, and types while
# it's searching, which takes no time in a simulation.
import os, pathlib, signal, sys, time

sys.dont_write_bytecode = True
from on_terminal import press, running, wait_for_end, write_ring


def seconds_to_list():
    with running(write_ring(100)) as (_, terminal):
        return press(terminal, "f", "No single move helps")


# The best of three leaves out the other scripts, which run beside this one.
seconds = min(seconds_to_list() for _ in range(3))
assert seconds < 1, f"the list of 100 regions took {seconds} s"

for keys, exit_code in [("\x03", 130), ("a" * 30 + "\x03", 130), ("a", -signal.SIGTERM)]:
    with running(write_ring(20_000)) as (program, terminal):
        press(terminal, ">f", "Searching")
        if exit_code < 0:
            press(terminal, keys, "so far")
            program.terminate()
        press(terminal, "" if exit_code < 0 else keys, "r0: s1 s0 s2 s3 s4 s5")
        assert program.wait(10) == exit_code

ESC, DOWN, CTRL_C = "\x1b", "\x1b[B", "\x03"
UNSAVED = "# These lanes weren't saved. Copy each one's sites into its region's line:"
sample = (pathlib.Path(__file__).parent.parent / "examples/world.lanes").read_text()
big = pathlib.Path("big.lanes")


def write_big(added):
    text = sample + "".join(f"region x{at + 1} 1 sea sjc ord iad gru lhr\n" for at in range(added))
    big.write_text(text)
    return text


def type_apart(terminal, keys):
    for key in keys:
        os.write(terminal, key.encode())
        time.sleep(0.05)


# The first of these searches ends within a second, and the other takes minutes.
for added in [400, 5000]:
    text = write_big(added)
    with running(big) as (program, terminal):
        type_apart(terminal, ["f", ESC, DOWN])
        press(terminal, "\r", "Round 1 of 1")
        press(terminal, ESC, "[ord]")
        type_apart(terminal, "q")
        assert wait_for_end(program, terminal) == (0, [])

    with running(big) as (program, terminal):
        type_apart(terminal, [">", "f", ESC, CTRL_C])
        assert wait_for_end(program, terminal) == (130, [UNSAVED, "us-west: sea sjc ord nrt"])

    with running(big) as (_, terminal):
        type_apart(terminal, [">", "f", ESC])
        press(terminal, "s", "Saved.")
        assert big.read_text() == text.replace("sjc sea ord nrt", "sea sjc ord nrt")

# With the first of these, a takes under a second.
for added in [200, 400]:
    write_big(added)
    with running(big) as (program, terminal):
        press(terminal, "f", "make all")
        type_apart(terminal, ["a", ESC])
        press(terminal, DOWN, "[ord]")
        type_apart(terminal, "q")
        assert wait_for_end(program, terminal) == (0, [])
