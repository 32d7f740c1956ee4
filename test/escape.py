#!/usr/bin/env python3
# Types Esc and other keys while the built program is searching, which takes no time in a simulation.
import os, pathlib, sys, time

sys.dont_write_bytecode = True
from on_terminal import press, running, wait_for_end

ESC, DOWN, CTRL_C = "\x1b", "\x1b[B", "\x03"
UNSAVED = "# These lanes weren't saved. Copy each one's sites into its region's line:"
sample = (pathlib.Path(__file__).parent.parent / "examples/world.lanes").read_text()
big = pathlib.Path("big.lanes")


def write_big(added):
    text = sample + "".join(f"region x{at + 1} 1 sea sjc ord iad gru lhr\n" for at in range(added))
    big.write_text(text)
    return text


def type_apart(terminal, keys):
    for key in keys:
        os.write(terminal, key.encode())
        time.sleep(0.05)


# The first of these searches ends within a second, and the other takes minutes.
for added in [400, 5000]:
    text = write_big(added)
    with running(big) as (program, terminal):
        type_apart(terminal, ["f", ESC, DOWN])
        press(terminal, "\r", "Round 1 of 1")
        press(terminal, ESC, "[ord]")
        type_apart(terminal, "q")
        assert wait_for_end(program, terminal) == (0, [])

    with running(big) as (program, terminal):
        type_apart(terminal, [">", "f", ESC, CTRL_C])
        assert wait_for_end(program, terminal) == (130, [UNSAVED, "us-west: sea sjc ord nrt"])

    with running(big) as (_, terminal):
        type_apart(terminal, [">", "f", ESC])
        press(terminal, "s", "Saved.")
        assert big.read_text() == text.replace("sjc sea ord nrt", "sea sjc ord nrt")
