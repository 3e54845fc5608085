#!/usr/bin/env python3
"""Checks that the built program leaves each file whole, by whatever name it's given.

The calibration file never changes, and the table and the list are each the old one or the new one.
"""
import itertools

from harness import enter_new_folder, lens_of, list_of, read_files, run, table_of

# A limit on a file's size stands in for a full disk, and the files are too large for it.
FULL_DISK = "ulimit -f 1"
POSITIONS = 200

# The outputs are named after run's parameters for them.
OLD = {"lens.csv": lens_of(POSITIONS), "table": b"old table\n" * 500, "errors": b"old list\n" * 500}
NEW = {"lens.csv": lens_of(POSITIONS), "table": table_of(POSITIONS), "errors": list_of(POSITIONS)}


def run_among(files, errors="errors", **command):
    """Runs the program in a new folder that has the files. Returns the run and what's left."""
    enter_new_folder(files)
    return run(errors=errors, **command), read_files(OLD)


def spellings(name):
    """Puts each of several separators in place of each slash."""
    first, *rest = name.split("/")
    for separators in itertools.product(["/", "//", "/./"], repeat=len(rest)):
        yield first + "".join(separator + part for separator, part in zip(separators, rest))


def check_full_disk(output, name, setup, is_there, is_refused):
    """Gives the output this name, on a disk with room and on one that fills up during its save."""
    files = {file: contents for file, contents in OLD.items() if is_there or file != output}
    before = f"ln -s {output} link; {setup}".format(file=output)

    # A list would fill the disk before the table's save began.
    no_list = [{"errors": None}, {"errors": "/dev/null"}]
    others = no_list if output == "table" else [{"table": "table"}, {"table": "/dev/null"}]
    for is_full, other in [(False, {}), *((True, other) for other in others)]:
        names = {output: name.format(file=output), **other}
        done, left = run_among(files, before=f"{before}; {FULL_DISK}" if is_full else before, **names)

        expected = (2, files) if is_refused else (3, files) if is_full else (0, NEW)
        assert (done.returncode, left) == expected, (done, {file: len(left[file]) for file in left})
        assert (b"--errors" in done.stderr) == (output == "errors" and done.returncode != 0), done


def check_names():
    plain = ["{file}", "./{file}", "$PWD/{file}", "link", "/dev/..$PWD/{file}", "/dev/shm/../..$PWD/{file}"]
    in_open_folder = [*spellings("/dev/fd/4/{file}"), "/dev/stdin/{file}"]
    open_file = [*spellings("/dev/fd/3"), *spellings("/dev/stdin"), "/proc/self/fd/3", "/dev/shm/../fd/3"]
    open_file += ["to-fd", "to-fds/3", "to-dev/fd/3"]
    links = "ln -s /dev/fd/3 to-fd; ln -s /dev/fd to-fds; ln -s /dev to-dev"

    for output in ("table", "errors"):
        for name, is_there in itertools.product(plain, (False, True)):
            check_full_disk(output, name, ":", is_there, is_refused=False)
        for name, is_there in itertools.product(in_open_folder, (False, True)):
            check_full_disk(output, name, "exec 4<. <.", is_there, is_refused=True)
        for name, mode in itertools.product(open_file, ("<", "<>", ">>")):
            setup = f"{links}; exec 3{mode}{{file}} 0{mode}{{file}}"
            check_full_disk(output, name, setup, is_there=True, is_refused=True)

        # Stet doesn't let these be looked up, so the run stops there.
        for name in ("/dev/fd/4/link", "/proc/thread-self/fd/3"):
            before = f"ln -s {output} link"
            done, left = run_among(OLD, redirect=f"3<>{output} 4<.", before=before, **{output: name})
            assert (done.returncode, left) == (3, OLD), done

    # A descriptor that has no file to cut off isn't refused.
    done, left = run_among(OLD, redirect="3>/dev/null", table="/dev/fd/3", errors="/dev/stdin")
    assert (done.returncode, left) == (0, OLD), done
    done, left = run_among(OLD, errors="/dev/fd/99")
    assert (done.returncode, left) == (3, OLD), done


def check_calibration():
    """Reads the calibration by each of its names, and sends each output to each."""
    before = "ln -s lens.csv link; ln lens.csv hard; exec <lens.csv 3<lens.csv"
    names = ["lens.csv", "./lens.csv", "$PWD/lens.csv", "link", "hard"]

    def check_refused(message, **command):
        done, left = run_among(OLD, before=before, **command)
        assert (done.returncode, left, done.stderr) == (2, OLD, b"zoomtable: %s\n" % message), done
        assert read_files(["link", "hard"]) == {"link": OLD["lens.csv"], "hard": OLD["lens.csv"]}, done

    for lens, name in itertools.product([*names, "/dev/stdin", "/dev/fd/3"], names):
        check_refused(b"--errors: the list would overwrite the calibration file", lens=lens, errors=name)
        for errors in (None, "errors"):
            command = {"lens": lens, "errors": errors}
            check_refused(b"the table would overwrite the calibration file", table=name, **command)
            for redirect in (f">>{name}", f"1<>{name}"):
                check_refused(b"the report would go to the calibration file", redirect=redirect, **command)

        for redirect in (">>report", "1<>report"):
            done, left = run_among(OLD, lens=lens, redirect=redirect, before=before)
            assert (done.returncode, left) == (0, NEW), done


def check_messages():
    """Ends a run in each way that it can, with the standard error sent to each file."""
    saved = {**OLD, "errors": NEW["errors"]}
    endings = [
        # The exit code, what's left, and how it comes about
        (0, NEW, "", {}),
        (2, OLD, ">>lens.csv", {}),
        (2, OLD, ">>table", {}),
        (2, OLD, "", {"lens": "missing.csv"}),
        (2, OLD, "", {"lens": "/dev/null"}),
        (2, OLD, "", {"table": "/dev/stderr"}),
        (2, OLD, ">/dev/full", {"table": "/dev/stderr", "errors": None}),
        (2, OLD, "", {"errors": "/dev/fd/2"}),
        (2, OLD, "", {"errors": "to-stderr"}),
        (3, OLD, "", {"errors": "missing/list"}),
        (3, OLD, "", {"errors": "loop"}),
        (3, saved, "", {"table": "missing/table"}),
        (3, saved, "", {"table": "lens.csv/table"}),
        (3, NEW, ">/dev/full", {}),
    ]
    for (code, expected, line, changes), file, mode in itertools.product(endings, OLD, (">>", "<>")):
        names = {"lens": "lens.csv", "table": "table", "errors": "errors", **changes}
        before = "ln -s /dev/stderr to-stderr; ln -s loop loop"
        done, left = run_among(OLD, redirect=f"{line} 2{mode}{file}", before=before, **names)
        assert done.returncode == code, done

        # A file that the run wasn't told of is only a log.
        if {file, "/dev/stderr", "/dev/fd/2", "to-stderr"} & set(names.values()):
            assert left == expected, done
        else:
            assert b"zoomtable: " in left[file], done


def check_emptied_file():
    """The shell empties the file that it sends the standard error to."""
    for names, refusal in [
        ({"table": "/dev/stderr", "errors": None}, b"the table"),
        ({"table": "missing/table", "errors": "/dev/stderr"}, b"--errors: the list"),
    ]:
        done, left = run_among(OLD, redirect="2>table >/dev/full", **names)
        message = b"zoomtable: %s can't be saved whole under that name\n" % refusal
        assert (done.returncode, left) == (2, {**OLD, "table": message}), done

    # A failed save leaves it empty. That needs `stet test --thorough --scripts`, since a
    # development build has Stet log the failed write itself.
    for file in ("table", "errors"):
        done, left = run_among(OLD, redirect=f"2>{file}", before=FULL_DISK)
        assert (done.returncode, left) == (3, {**OLD, file: b""}), done
        done, left = run_among(OLD, redirect=f"2>{file}")
        assert (done.returncode, left) == (0, NEW), done


check_names()
check_calibration()
check_messages()
check_emptied_file()
