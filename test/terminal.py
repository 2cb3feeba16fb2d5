#!/usr/bin/env python3
# Stops the built program, $PROGRAM, in a real terminal and with real signals.
import os
import pty
import select
import signal
import subprocess

PROGRAM = os.environ["PROGRAM"]
TOGETHER = "--seed 7 --players ada,bruno"
YOUR_MOVE = "Your move? (note, decoy, haul N, search)\n"
WIPE = "\033[H\033[2J\033[3J\n"
CTRL_C = "\003"


def goodbye(options):
    return (
        "You close your shutters, and everyone keeps their secrets.\n"
        f"(To play this deal again: {options})\n"
    )


def heed_signals():
    # Whatever started this script may have left them ignored.
    for number in (signal.SIGINT, signal.SIGTERM, signal.SIGHUP):
        signal.signal(number, signal.SIG_DFL)


class Terminal:
    def __init__(self, options):
        self.pid, self.fd = pty.fork()
        if self.pid == 0:
            heed_signals()
            os.execv(PROGRAM, [PROGRAM, *options.split()])

    def type(self, keys):
        os.write(self.fd, keys.encode())

    # Reads until the screen ends with `last`, or else until the program ends.
    def read(self, last=None):
        shown = ""
        while last is None or not shown.endswith(last):
            assert select.select([self.fd], [], [], 30)[0], f"stuck after {shown!r}"
            try:
                chunk = os.read(self.fd, 65536)
            except OSError:  # Linux reports the end of a terminal as an error.
                chunk = b""
            if not chunk:
                assert last is None, f"ended after {shown!r}"
                break
            shown += chunk.decode().replace("\r", "")
        return shown

    def expect_end(self, printed, by):
        shown = self.read().replace("^C", "", 1)  # That's the terminal's own echo.
        assert shown == printed, repr(shown)
        status = os.waitpid(self.pid, 0)[1]
        assert os.WIFSIGNALED(status) and os.WTERMSIG(status) == by, status


def adas_turn():
    terminal = Terminal(TOGETHER)
    terminal.read("type your name.\n")
    terminal.type("ada\n")
    assert "You love Dov." in terminal.read(YOUR_MOVE)
    return terminal


# Ctrl-C wipes the turn. The program then ends by the signal, so that a shell's loop stops too.
terminal = adas_turn()
terminal.type(CTRL_C)
terminal.expect_end(WIPE + goodbye(TOGETHER), by=signal.SIGINT)

# Half a line gets no advice.
terminal = Terminal("--seed 7")
terminal.read(YOUR_MOVE)
terminal.type("hau")
terminal.read("hau")
terminal.type(CTRL_C)
terminal.expect_end(goodbye("--seed 7"), by=signal.SIGINT)

# Other signals end it with nothing more printed.
for number in (signal.SIGTERM, signal.SIGHUP):
    terminal = adas_turn()
    os.kill(terminal.pid, number)
    terminal.expect_end("", by=number)

# Ctrl-C doesn't wait for the lines that were typed ahead. Their replies are far more than a pipe
# holds, so the program is still among the first of them when the signal comes.
with open("ahead", "w") as ahead:
    ahead.write("ada\n" + "?\n" * 20000)
with open("ahead") as ahead:
    game = subprocess.Popen(
        [PROGRAM, *TOGETHER.split()],
        stdin=ahead,
        stdout=subprocess.PIPE,
        text=True,
        preexec_fn=heed_signals,
    )
for line in game.stdout:
    if line == YOUR_MOVE:
        break
game.send_signal(signal.SIGINT)
rest = game.stdout.read()
assert game.wait() == -signal.SIGINT
assert rest.endswith(YOUR_MOVE + WIPE + goodbye(TOGETHER)), repr(rest[-200:])
assert rest.count(YOUR_MOVE) < 10000, rest.count(YOUR_MOVE)
