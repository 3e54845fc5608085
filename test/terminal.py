#!/usr/bin/env python3
"""Runs the built program in a real terminal."""
import os
import pty
import termios

from harness import LENS, LIST, REPORT, TABLE, enter_new_folder, read_files, run

TABLE_REFUSED = (2, b"zoomtable: the table and the report would go to the same place\n", {})
LIST_REFUSED = (2, b"zoomtable: --errors: the list and the report would go to the same place\n", {})


def open_terminal():
    """Returns the user's end and the program's. It doesn't echo, or change what it's sent."""
    terminal, device = pty.openpty()
    modes = termios.tcgetattr(device)
    modes[1] &= ~termios.OPOST
    modes[3] &= ~termios.ECHO
    termios.tcsetattr(device, termios.TCSANOW, modes)
    return terminal, device


def read_and_close(terminal):
    shown = b""
    try:
        while chunk := os.read(terminal, 4096):
            shown += chunk
    except OSError:
        pass  # That's how Linux says that the program has closed it.
    os.close(terminal)
    return shown


def check(expected, typed=b"", **command):
    """Compares the exit code, all that the terminal showed, and the files that were written."""
    enter_new_folder(links={"link": "/dev/tty"})
    terminal, device = open_terminal()
    os.write(terminal, typed)

    # The first terminal that a new session opens becomes its /dev/tty.
    done = run(before=f"exec <>{os.ttyname(device)} >&0 2>&0", start_new_session=True, **command)
    os.close(device)

    written = read_files(set(os.listdir()) - {"lens.csv", "link"})
    result = done.returncode, read_and_close(terminal), written
    assert result == expected, (command, result)


# The calibration can be typed at the terminal that shows the report.
for name in ("/dev/stdin", "/dev/tty", "$(tty)"):
    check((0, REPORT, {"table": TABLE}), lens=name, typed=LENS + b"\x04" * 2)

NAMES = ["/dev/tty", "//dev/./tty", "link", "/dev/fd/3", "/dev/fd/4"]
NAMES += ["$(tty)", "/dev/stdin", "/dev/stderr"]
OPENED = "3>/dev/tty 4>$(tty)"

# By any name for the terminal, it shows the report or the list, and never both.
for name in NAMES:
    check(TABLE_REFUSED, table=name, redirect=OPENED)
    check(LIST_REFUSED, errors=name, redirect=OPENED)
    check((0, LIST, {"table": TABLE, "report": REPORT}), errors=name, redirect=f"{OPENED} >report")

check(LIST_REFUSED, errors="/dev/tty", redirect=">/dev/tty")
check((0, LIST, {"table": TABLE}), errors="/dev/tty", redirect=">/dev/null")
check((0, REPORT, {}), table="/dev/null", errors="/dev/null")
