#!/usr/bin/env python3
# Times the built program's search on a terminal, and stops one that would take hours.
import contextlib, fcntl, os, pty, select, signal, struct, subprocess, termios, time


# The lanes form a ring, in which any loss topples all the other sites, one in each round. That's
# the most work that a dozen sites can make.
def write_ring(regions):
    with open("ring.lanes", "w") as file:
        for site in range(12):
            print(f"site s{site} {regions}", file=file)
        for region in range(regions):
            print(f"region r{region} 10", *(f"s{(region + at) % 12}" for at in range(6)), file=file)


# Types the keys, and returns how many seconds pass until the program writes the text.
def press(terminal, keys, text):
    start, output = time.monotonic(), b""
    os.write(terminal, keys.encode())
    while text.encode() not in output:
        assert time.monotonic() - start < 10, f"it didn't show {text}, but {output[-2000:]}"
        if select.select([terminal], [], [], 1)[0]:
            output += os.read(terminal, 65536)
    return time.monotonic() - start


@contextlib.contextmanager
def running(regions):
    write_ring(regions)
    terminal, far_end = pty.openpty()
    fcntl.ioctl(terminal, termios.TIOCSWINSZ, struct.pack("HHHH", 24, 80, 0, 0))
    program = subprocess.Popen([os.environ["PROGRAM"], "ring.lanes"], stdin=far_end, stdout=far_end)
    try:
        press(terminal, "", "Outages")
        yield program, terminal
    finally:
        program.kill()
        program.wait()


def seconds_to_list():
    with running(100) as (_, terminal):
        return press(terminal, "f", "No single move helps")


# The best of three leaves out the other scripts, which run beside this one.
seconds = min(seconds_to_list() for _ in range(3))
assert seconds < 1, f"the list of 100 regions took {seconds} s"

for keys, exit_code in [("\x03", 130), ("a" * 30 + "\x03", 130), ("a", -signal.SIGTERM)]:
    with running(20_000) as (program, terminal):
        press(terminal, ">f", "Searching")
        if exit_code < 0:
            press(terminal, keys, "so far")
            program.terminate()
        press(terminal, "" if exit_code < 0 else keys, "r0: s1 s0 s2 s3 s4 s5")
        assert program.wait(10) == exit_code
