#!/usr/bin/env python3
# Reloads what a simulated disk can't show: a large file, a link, and a named pipe.
import os, sys, threading

sys.dont_write_bytecode = True
from on_terminal import press, running, write_ring


def write(path, limit):
    with open(path, "w") as file:
        file.write(f"site a {limit}\nsite b 0\nregion r 0 a b\n")


with running(write_ring(120_000)) as (_, terminal):
    write_ring(120_000, demand=1)
    press(terminal, "r", "No single outage")

# Every lane changes, and among them one that was saved.
with running(write_ring(120_000)) as (program, terminal):
    press(terminal, ">s", "Saved.")
    write_ring(120_000, lane_size=5)
    press(terminal, "r", "r7, r8, and 119,991 more.")
    press(terminal, "q", "r0: s1 s0 s2 s3 s4 s5")
    assert program.wait(10) == 0

# Many editors save by renaming a new file over the old one.
write("real.lanes", 1111)
os.symlink("real.lanes", "link.lanes")
for path, limit in [("real.lanes", 2222), ("link.lanes", 3333)]:
    with running(path) as (_, terminal):
        write("new.lanes", limit)
        os.rename("new.lanes", "real.lanes")
        press(terminal, "r", f"{limit:,}")

# Nobody writes to this pipe again, so reading it would trap the unsaved lane.
os.mkfifo("pipe.lanes")
threading.Thread(target=write, args=("pipe.lanes", 1), daemon=True).start()
with running("pipe.lanes") as (program, terminal):
    press(terminal, ">r", "Not reloaded: ")
    press(terminal, "qq", "r: b a")
    assert program.wait(10) == 0
