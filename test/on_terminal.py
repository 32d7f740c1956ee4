# Helpers for the scripts that run the built program on a terminal.
import contextlib, fcntl, os, pty, re, select, struct, subprocess, termios, time


# The lanes form a ring, in which any loss topples all the other sites, one in each round. That's
# the most work that a dozen sites can make.
def write_ring(regions, demand=10, lane_size=6):
    with open("ring.lanes", "w") as file:
        for site in range(12):
            print(f"site s{site} {regions}", file=file)
        for region in range(regions):
            lane = (f"s{(region + at) % 12}" for at in range(lane_size))
            print(f"region r{region} {demand}", *lane, file=file)
    return "ring.lanes"


# Types the keys, and returns how many seconds pass until the program writes the text, in any styles.
def press(terminal, keys, text):
    start, output = time.monotonic(), b""
    os.write(terminal, keys.encode())
    while text.encode() not in re.sub(rb"\x1b\[[0-9;]*m", b"", output):
        assert time.monotonic() - start < 10, f"it didn't show {text}, but {output[-2000:]}"
        if select.select([terminal], [], [], 1)[0]:
            output += os.read(terminal, 65536)
    return time.monotonic() - start


# Returns the exit code, and the lines that were printed once the terminal had been put back.
def wait_for_end(program, terminal):
    start, output = time.monotonic(), b""
    while True:
        assert time.monotonic() - start < 10, f"it didn't end, but showed {output[-2000:]}"
        has_ended = program.poll() is not None
        if select.select([terminal], [], [], 0.1)[0]:
            output += os.read(terminal, 65536)
        elif has_ended:
            return program.returncode, output.split(b"\x1b[?1049l")[-1].decode().splitlines()


@contextlib.contextmanager
def running(path):
    terminal, far_end = pty.openpty()
    fcntl.ioctl(terminal, termios.TIOCSWINSZ, struct.pack("HHHH", 24, 80, 0, 0))
    program = subprocess.Popen([os.environ["PROGRAM"], path], stdin=far_end, stdout=far_end)
    try:
        press(terminal, "", "Outages")
        yield program, terminal
    finally:
        program.kill()
        program.wait()
