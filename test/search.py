#!/usr/bin/env python3
# Checks the built program's search on a terminal, since a search takes no time in a simulation.
import os, pathlib, signal, sys, time

sys.dont_write_bytecode = True
from on_terminal import press, running, wait_for_end, write_ring

ESC, DOWN, CTRL_C = "\x1b", "\x1b[B", "\x03"
UNSAVED = "# These lanes weren't saved. Copy each one's sites into its region's line:"
SAMPLE = (pathlib.Path(__file__).parent.parent / "examples/world.lanes").read_text()


# The sample, with this many more regions.
def write_big(added):
    regions = (f"region x{at + 1} 1 sea sjc ord iad gru lhr\n" for at in range(added))
    path = pathlib.Path("big.lanes")
    path.write_text(SAMPLE + "".join(regions))
    return path


def type_apart(terminal, keys):
    for key in keys:
        os.write(terminal, key.encode())
        time.sleep(0.05)


def seconds_to_list():
    with running(write_ring(100)) as (_, terminal):
        return press(terminal, "f", "No single move helps")


def list_opens_within_a_second():
    # The best of three leaves out the other scripts, which run beside this one.
    seconds = min(seconds_to_list() for _ in range(3))
    assert seconds < 1, f"the list of 100 regions took {seconds} s"


# This search and the next would take hours.
def ctrl_c_stops_a_long_search(keys_before):
    with running(write_ring(20_000)) as (program, terminal):
        press(terminal, ">f", "Searching")
        press(terminal, keys_before + CTRL_C, "r0: s1 s0 s2 s3 s4 s5")
        assert program.wait(10) == 130


def sigterm_stops_a_long_search():
    with running(write_ring(20_000)) as (program, terminal):
        press(terminal, ">f", "Searching")
        press(terminal, "a", "so far")
        program.terminate()
        press(terminal, "", "r0: s1 s0 s2 s3 s4 s5")
        assert program.wait(10) == -signal.SIGTERM


def arrow_counts_after_esc(path):
    with running(path) as (program, terminal):
        type_apart(terminal, ["f", ESC, DOWN])
        press(terminal, "\r", "Round 1 of 1")
        press(terminal, ESC, "[ord]")
        type_apart(terminal, "q")
        assert wait_for_end(program, terminal) == (0, [])


def ctrl_c_counts_after_esc(path):
    with running(path) as (program, terminal):
        type_apart(terminal, [">", "f", ESC, CTRL_C])
        assert wait_for_end(program, terminal) == (130, [UNSAVED, "us-west: sea sjc ord nrt"])


def save_counts_after_esc(path):
    text = path.read_text()
    with running(path) as (_, terminal):
        type_apart(terminal, [">", "f", ESC])
        press(terminal, "s", "Saved.")
        assert path.read_text() == text.replace("sjc sea ord nrt", "sea sjc ord nrt")


def esc_stops_a(path):
    with running(path) as (program, terminal):
        press(terminal, "f", "make all")
        type_apart(terminal, ["a", ESC])
        press(terminal, DOWN, "[ord]")
        type_apart(terminal, "q")
        assert wait_for_end(program, terminal) == (0, [])


# The timing comes first, and the rest share its script so that they can't run beside it.
list_opens_within_a_second()

ctrl_c_stops_a_long_search("")
ctrl_c_stops_a_long_search("a" * 30)
sigterm_stops_a_long_search()

# The first of these searches ends within a second, and the other takes minutes.
for added in [400, 5000]:
    arrow_counts_after_esc(write_big(added))
    ctrl_c_counts_after_esc(write_big(added))
    save_counts_after_esc(write_big(added))

# With the first of these, a takes under a second.
for added in [200, 400]:
    esc_stops_a(write_big(added))
