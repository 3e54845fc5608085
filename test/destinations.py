#!/usr/bin/env python3
"""Sends the built program's table, report and list to every set of places, by each name for them.

A run has to deliver them all, each alone in its place, or else refuse and deliver nothing.
"""
import itertools
import os
import subprocess

from harness import LIST, REPORT, TABLE, enter_new_folder, read_files, run

FILES = ["one", "two"]
PIPES = ["first pipe", "second pipe"]
LINKS = {"loop": "loop", "to-bad": "lens.csv/t", "to-missing": "missing/t", "to-new": "linked"}
BAD_PATHS = ["lens.csv/t", "./lens.csv/a/t", "missing/t", "folder", "loop", "to-bad", "to-missing"]
BAD_PATHS += ["/dev/null/t", "/dev/fd/99", "/dev/full", "x" * 256]


def open_place(place):
    """Returns a descriptor that writes to the place, and a function that opens it for reading."""
    if place in PIPES:
        reading, writing = os.pipe()
        return writing, lambda: open(reading, "rb")
    os.symlink(place, f"{place}.link")
    return os.open(place, os.O_WRONLY | os.O_CREAT), lambda: open(place, "rb")


def names(place, is_stdout):
    yield "/dev/fd/{fd}"
    if place in FILES:
        yield from [place, f"./{place}", f"$PWD/{place}", f"{place}.link"]
    if is_stdout:
        yield from ["/dev/stdout", "/dev/./stdout", "/dev/fd/1"]


def close_and_read(places):
    delivered = {}
    for place, (fd, open_to_read) in places.items():
        os.close(fd)
        with open_to_read() as file:
            if contents := file.read():
                delivered[place] = contents
    return delivered


def check_places(output, output_to, report_to, name):
    """Sends the table or the list to a place by this name. The list's table goes to the file one."""
    enter_new_folder()
    places = {place: open_place(place) for place in FILES + PIPES}
    fd, report_fd = places[output_to][0], places[report_to][0]
    done = run(**{"table": "one", output: name.format(fd=fd)}, stdout=report_fd, pass_fds=[fd])
    delivered = close_and_read(places)

    is_list = output == "errors"
    others = {report_to: REPORT, "one": TABLE} if is_list else {report_to: REPORT}
    if output_to in others:
        expected = 2, {}
    elif output_to in PIPES:
        expected = 3, {}  # A pipe can't be saved all at once.
    elif name.startswith("/dev/"):
        expected = 2, {}  # Nor can a file, by its descriptor.
    else:
        expected = 0, {**others, output_to: LIST if is_list else TABLE}
    assert (done.returncode, delivered) == expected, (output_to, report_to, delivered, done)
    assert (b"--errors" in done.stderr) == (is_list and done.returncode != 0), done
    if output_to == report_to:
        noun = b"list" if is_list else b"table"
        assert b"the %s and the report would go to the same place" % noun in done.stderr, done


def check_new_files(table, errors):
    """Neither file is there yet. Each name leads to the file that it ends in."""
    links = {"here": "."}
    for name in FILES:
        links |= {f"sub/to-{name}": f"../{name}", f"twice-to-{name}": f"sub/to-{name}"}
    enter_new_folder(links=links)
    done = run(table=table, errors=errors)

    delivered = read_files(FILES)
    if errors.endswith("one"):
        expected = 2, b"", {}
    else:
        expected = 0, REPORT, {"one": TABLE, "two": LIST}
    assert (done.returncode, done.stdout, delivered) == expected, (delivered, done)


def check_blame(table, errors):
    """At least one path is bad. The message names a bad one, with --errors if it's the list's."""
    enter_new_folder({"old-table": b"", "old-list": b""}, LINKS)
    os.mkdir("folder")
    done = run(table=table, errors=errors)

    blames = [f'zoomtable: "{table}": '] if table in BAD_PATHS else []
    blames += [f'zoomtable: --errors: "{errors}": '] if errors in BAD_PATHS else []
    message = done.stderr.decode().splitlines()[-1]
    assert (done.returncode, done.stdout) == (3, b"") and message.startswith(tuple(blames)), done
    if blames == ['zoomtable: "missing/t": ']:
        assert message.endswith("no such file or folder"), done
    if errors in BAD_PATHS:
        assert read_files(["old-table", "new", "linked"]) == {"old-table": b""}, done


def check_thrown_away():
    """Someone who only wants the report, or the exit code, can throw the rest away."""
    enter_new_folder()
    assert run(table="/dev/null").stdout == REPORT
    for errors in (None, "/dev/null", "list"):
        assert run(table="/dev/null", errors=errors, stdout=subprocess.DEVNULL).returncode == 0
    assert read_files(["list"]) == {"list": LIST}


def main():
    for output, report_places in [("table", FILES + PIPES), ("errors", ["two", *PIPES])]:
        for output_to, report_to in itertools.product(FILES + PIPES, report_places):
            for name in names(output_to, output_to == report_to):
                check_places(output, output_to, report_to, name)

    ways = ["", "./", "$PWD/", "sub/../", "here/", "sub/to-", "twice-to-"]
    for table_way, list_way, list_to in itertools.product(ways, ways, FILES):
        check_new_files(table_way + "one", list_way + list_to)

    for table, errors in [
        *itertools.product(BAD_PATHS, [None, "old-list", "new", "to-new", "/dev/null"]),
        *itertools.product(["old-table", "new", "to-new", "/dev/null"], BAD_PATHS),
        *itertools.permutations(["lens.csv/t", "folder", "loop", "to-missing", "/dev/fd/99"], 2),
    ]:
        check_blame(table, errors)

    check_thrown_away()


main()
