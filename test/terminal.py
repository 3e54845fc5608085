#!/usr/bin/env python3
"""Runs the built program in a real terminal."""
import os
import pty
import tempfile
import termios

LENS = b"position,a,b,c,d\nwide,1,8,-0.03125,0.75\n"
TABLE = bytes.fromhex("003c 0048 00a8 003a")
REPORT = b"""Stored 1 of 1 position.
Worst errors in the table:
  determinant 0 at wide (slot 0), bound 0
  back focus  0 at wide (slot 0), bound 0
"""
LIST = b"slot,position,status,determinant,back_focus\n0,wide,stored,0,0\n"
TOP = os.getcwd()


def run(line, typed=b""):
    """Returns the exit code, all that the terminal showed, and the files that were written."""
    os.chdir(tempfile.mkdtemp(dir=TOP))
    with open("lens.csv", "wb") as file:
        file.write(LENS)
    os.symlink("/dev/tty", "link")

    terminal, device = pty.openpty()
    modes = termios.tcgetattr(device)
    modes[1] &= ~termios.OPOST
    modes[3] &= ~termios.ECHO
    termios.tcsetattr(device, termios.TCSANOW, modes)
    os.write(terminal, typed)
    if (child := os.fork()) == 0:
        os.setsid()
        own = os.open(os.ttyname(device), os.O_RDWR)  # This makes it the child's /dev/tty.
        for stream in range(3):
            os.dup2(own, stream)
        os.execvp("sh", ["sh", "-c", f'"$PROGRAM" --det-bound 0 --focus-bound 0 {line}'])

    os.close(device)
    shown = b""
    try:
        while chunk := os.read(terminal, 4096):
            shown += chunk
    except OSError:
        pass  # That's how Linux says that the program has closed it.
    code = os.waitstatus_to_exitcode(os.waitpid(child, 0)[1])
    os.close(terminal)
    written = set(os.listdir()) - {"lens.csv", "link"}
    return code, shown, {name: open(name, "rb").read() for name in written}


def check(line, expected, typed=b""):
    result = run(line, typed)
    assert result == expected, (line, result)


# The calibration can be typed at the terminal that shows the report.
for name in ("/dev/stdin", "/dev/tty", "$(tty)"):
    check(f"{name} -o table", (0, REPORT, {"table": TABLE}), typed=LENS + b"\x04" * 2)

TABLE_REFUSED = (2, b"zoomtable: the table and the report would go to the same place\n", {})
LIST_REFUSED = (2, b"zoomtable: --errors: the list and the report would go to the same place\n", {})

NAMES = ["/dev/tty", "//dev/./tty", "link", "/dev/fd/3", "/dev/fd/4"]
NAMES += ["$(tty)", "/dev/stdin", "/dev/stderr"]
OPENED = "3>/dev/tty 4>$(tty)"

# By any name for the terminal, it shows the report or the list, and never both.
for name in NAMES:
    check(f"lens.csv -o {name} {OPENED}", TABLE_REFUSED)
    check(f"lens.csv -o table --errors {name} {OPENED}", LIST_REFUSED)
    check(f"lens.csv -o table --errors {name} {OPENED} >report", (0, LIST, {"table": TABLE, "report": REPORT}))

check("lens.csv -o table --errors /dev/tty >/dev/tty", LIST_REFUSED)
check("lens.csv -o table --errors /dev/tty >/dev/null", (0, LIST, {"table": TABLE}))
check("lens.csv -o /dev/null --errors /dev/null", (0, REPORT, {}))
