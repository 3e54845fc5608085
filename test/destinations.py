#!/usr/bin/env python3
"""Sends the built program's table, report and list to every set of places, by each name for them.

A run has to deliver them all, each alone in its place, or else refuse and deliver nothing.
"""
import itertools
import os
import subprocess
import tempfile

LENS = "position,a,b,c,d\nwide,1,8,-0.03125,0.75\n"
TABLE = bytes.fromhex("003c 0048 00a8 003a")
REPORT = b"""Stored 1 of 1 position.
Worst errors in the table:
  determinant 0 at wide (slot 0), bound 0
  back focus  0 at wide (slot 0), bound 0
"""
LIST = b"slot,position,status,determinant,back_focus\n0,wide,stored,0,0\n"
FILES = ["one", "two"]
PIPES = ["first pipe", "second pipe"]
LINKS = {"loop": "loop", "to-bad": "lens.csv/t", "to-missing": "missing/t", "to-new": "linked"}
BAD_PATHS = ["lens.csv/t", "./lens.csv/a/t", "missing/t", "folder", "loop", "to-bad", "to-missing"]
BAD_PATHS += ["/dev/null/t", "/dev/fd/99", "/dev/full", "x" * 256]


def open_place(place):
    """Returns a descriptor that writes to the place, and a function that opens it for reading."""
    if place in PIPES:
        reading, writing = os.pipe()
        return writing, lambda: open(reading, "rb")
    os.symlink(place, f"{place}.link")
    return os.open(place, os.O_WRONLY | os.O_CREAT), lambda: open(place, "rb")


def names(place, is_stdout):
    yield "/dev/fd/{fd}"
    if place in FILES:
        yield from [place, f"./{place}", "{folder}/" + place, f"{place}.link"]
    if is_stdout:
        yield from ["/dev/stdout", "/dev/./stdout", "/dev/fd/1"]


def run(out, stdout, fds=(), errors=None):
    with open("lens.csv", "w") as file:
        file.write(LENS)
    options = ["-o", out, "--det-bound", "0", "--focus-bound", "0"]
    if errors is not None:
        options += ["--errors", errors]
    command = [os.environ["PROGRAM"], "lens.csv", *options]
    return subprocess.run(command, stdout=stdout, stderr=subprocess.PIPE, pass_fds=fds, timeout=60)


def close_and_read(places):
    delivered = {}
    for place, (fd, open_to_read) in places.items():
        os.close(fd)
        with open_to_read() as file:
            if contents := file.read():
                delivered[place] = contents
    return delivered


def check(table_to, report_to, name):
    places = {place: open_place(place) for place in FILES + PIPES}
    table_fd, report_fd = places[table_to][0], places[report_to][0]
    done = run(name.format(fd=table_fd, folder=os.getcwd()), report_fd, [table_fd])
    delivered = close_and_read(places)

    if table_to == report_to:
        expected = 2, {}
    elif table_to in PIPES:
        expected = 3, {}  # A pipe can't be saved all at once.
    elif name.startswith("/dev/"):
        expected = 2, {}  # Nor can a file, by its descriptor.
    else:
        expected = 0, {table_to: TABLE, report_to: REPORT}
    assert (done.returncode, delivered) == expected, (name, table_to, report_to, delivered, done)


def check_list(list_to, report_to, name):
    """The table goes to the file one."""
    places = {place: open_place(place) for place in FILES + PIPES}
    list_fd, report_fd = places[list_to][0], places[report_to][0]
    done = run("one", report_fd, [list_fd], name.format(fd=list_fd, folder=os.getcwd()))
    delivered = close_and_read(places)

    if list_to in ("one", report_to):
        expected = 2, {}
    elif list_to in PIPES:
        expected = 3, {}
    elif name.startswith("/dev/"):
        expected = 2, {}
    else:
        expected = 0, {"one": TABLE, report_to: REPORT, list_to: LIST}
    assert (done.returncode, delivered) == expected, (name, list_to, report_to, delivered, done)
    assert (b"--errors" in done.stderr) == (done.returncode != 0), done


def check_new_files(out, errors):
    """Neither file is there yet. Each name leads to the file that it ends in."""
    os.mkdir("sub")
    os.symlink(".", "here")
    for name in FILES:
        os.symlink(f"../{name}", f"sub/to-{name}")
        os.symlink(f"sub/to-{name}", f"twice-to-{name}")
    done = run(out, subprocess.PIPE, errors=errors)

    delivered = {name: open(name, "rb").read() for name in FILES if os.path.exists(name)}
    if errors.endswith("one"):
        expected = 2, b"", {}
    else:
        expected = 0, REPORT, {"one": TABLE, "two": LIST}
    assert (done.returncode, done.stdout, delivered) == expected, (out, errors, delivered, done)


def check_blame(out, errors):
    """At least one path is bad. The message names a bad one, with --errors if it's the list's."""
    os.mkdir("folder")
    for name in ("old-table", "old-list"):
        open(name, "w").close()
    for name, target in LINKS.items():
        os.symlink(target, name)
    done = run(out, subprocess.PIPE, errors=errors)

    blames = [f'zoomtable: "{out}": '] if out in BAD_PATHS else []
    blames += [f'zoomtable: --errors: "{errors}": '] if errors in BAD_PATHS else []
    message = done.stderr.decode().splitlines()[-1]
    assert (done.returncode, done.stdout) == (3, b"") and message.startswith(tuple(blames)), done


def main():
    top = os.getcwd()
    for table_to, report_to in itertools.product(FILES + PIPES, repeat=2):
        for name in names(table_to, table_to == report_to):
            os.chdir(tempfile.mkdtemp(dir=top))
            check(table_to, report_to, name)

    for list_to, report_to in itertools.product(FILES + PIPES, ["two", *PIPES]):
        for name in names(list_to, list_to == report_to):
            os.chdir(tempfile.mkdtemp(dir=top))
            check_list(list_to, report_to, name)

    ways = ["", "./", "{folder}/", "sub/../", "here/", "sub/to-", "twice-to-"]
    for table_way, list_way, list_to in itertools.product(ways, ways, FILES):
        os.chdir(folder := tempfile.mkdtemp(dir=top))
        check_new_files(*(way.format(folder=folder) for way in (table_way + "one", list_way + list_to)))

    for out, errors in [
        *itertools.product(BAD_PATHS, ["old-list", "new", "to-new", "/dev/null"]),
        *itertools.product(["old-table", "new", "to-new", "/dev/null"], BAD_PATHS),
        *itertools.permutations(["lens.csv/t", "folder", "loop", "to-missing", "/dev/fd/99"], 2),
    ]:
        os.chdir(tempfile.mkdtemp(dir=top))
        check_blame(out, errors)

    # Someone who only wants the report, or the exit code, can throw the rest away.
    assert run("/dev/null", subprocess.PIPE).stdout == REPORT
    assert run("/dev/null", subprocess.DEVNULL).returncode == 0
    assert run("/dev/null", subprocess.DEVNULL, errors="/dev/null").returncode == 0
    assert run("/dev/null", subprocess.DEVNULL, errors="list").returncode == 0
    assert open("list", "rb").read() == LIST


main()
