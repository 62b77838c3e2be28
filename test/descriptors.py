#!/usr/bin/env python3
# Sends the built program's outputs to descriptors, open and closed, as a shell script would.
import subprocess
import tempfile
from pathlib import Path

LULL = "Lull --coast smooth --peaks flat --grid hex --cells 2 --size 300"
KEY = (Path(__file__).parent / "expected/lull.csv").read_bytes()
OLD_FILES = {"map.png": b"my old map\n", "k.csv": b"my old key\n"}
STREAMS = ["stdin", "stdout", "stderr"]

# Each kind of output that can be opened, and the file that the shell makes for it.
GOOD_OUTPUTS = [
    ("k.csv", []),
    ("new", []),
    ("-", []),
    ("/dev/stderr", []),
    (">(cat > piped)", ["piped"]),
    ("/dev/fd/20 20> opened", ["opened"]),
]


# Runs it beside the old files, with descriptors 0 to 2 open unless the arguments say otherwise.
# Returns its exit code, its standard error, and each file that changed, with - for standard output.
def run(arguments):
    with tempfile.TemporaryDirectory(dir=".") as folder:
        for name, old in OLD_FILES.items():
            Path(folder, name).write_bytes(old)
        command = ["bash", "-c", f'"$PROGRAM" {arguments}']
        done = subprocess.run(command, cwd=folder, input=b"", capture_output=True)
        now = {path.name: path.read_bytes() for path in Path(folder).iterdir()}

    changed = {name: now.get(name) for name in {*now, *OLD_FILES}
               if now.get(name) != OLD_FILES.get(name)}
    if done.stdout:
        changed["-"] = done.stdout
    return done.returncode, done.stderr, changed


# A file that the shell itself made is there, and empty. With standard error closed, pass no name.
def is_refused(arguments, name, made=()):
    code, message, changed = run(arguments)
    assert code == 1, f"{arguments} exited with {code}"
    assert changed == dict.fromkeys(made, b""), f"{arguments} changed {list(changed)}"
    assert b"PNG" not in message and b"summit" not in message, f"{arguments} wrote to stderr"
    assert name.encode() in message, f"{arguments} said {message}"


def writes(arguments, files):
    code, message, changed = run(arguments)
    assert (code, message) == (0, b""), f"{arguments} exited with {code}, and said {message}"
    assert changed == files, f"{arguments} wrote the wrong bytes to some of {list(changed)}"


MAP = run(f"{LULL} -o map.png")[2]["map.png"]


# Tries a name as the map and as the key, with each of `others` as the other output.
def is_refused_beside(others, name, said, closing=""):
    for other, made in others:
        is_refused(f"{LULL} -o {name} --key {other} {closing}", said, made)
        is_refused(f"{LULL} --key {name} -o {other} {closing}", said, made)


def names_of(number):
    link = Path(f"link-{number}")
    link.symlink_to(f"/dev/fd/{number}")
    return [f"/dev/fd/{number}", f"/dev/fd//{number}", f"/proc/self/fd/{number}", f"../{link}"]


def check_the_reported_cases():
    is_refused("1742 --grid hex -o /dev/fd/7 --key k.csv", "/dev/fd/7")
    is_refused("1742 --grid hex -o /dev/fd/6 --key new.csv", "/dev/fd/6")
    is_refused(f"{LULL} -o /dev/fd/5 --key >(cat > piped)", "/dev/fd/5", made=["piped"])
    is_refused(f"{LULL} -o /dev/fd/5 --key /dev/fd/20 20> opened", "/dev/fd/5", made=["opened"])
    is_refused(f"{LULL} -o /dev/fd/5 --key -", "/dev/fd/5")
    is_refused(f"{LULL} -o - --key /dev/fd/7", "/dev/fd/7")
    is_refused("x --grid hex -o map.png --key - >&-", "standard output")
    is_refused("x --grid hex -o map.png --key /dev/stdout >&-", "/dev/stdout")
    is_refused("x --grid hex -o new.png --key /dev/fd/1 >&-", "/dev/fd/1")
    writes(f"{LULL} -o map.png --key k.csv >&-", {"map.png": MAP, "k.csv": KEY})
    writes(f"{LULL} -o map.png --key - > /dev/null", {"map.png": MAP})
    writes(f"{LULL} -o map.png --key /dev/fd/1", {"map.png": MAP, "-": KEY})
    writes(f"{LULL} -o /dev/null --key -", {"-": KEY})


# A descriptor that isn't open is refused by any name, and the other output gets nothing.
def check_closed_descriptor(number):
    for name in names_of(number):
        is_refused_beside(GOOD_OUTPUTS, name, said=name)

    # Two of them are no place at all, so they aren't the same place.
    is_refused(f"{LULL} -o /dev/fd/{number} --key /dev/fd/{number + 1}", "/dev/fd/")
    is_refused(f"{LULL} -o /dev/fd/{number}", f"/dev/fd/{number}")
    is_refused(f"{LULL} --key /dev/fd/{number}", f"/dev/fd/{number}")


# One that's open gets just what was asked for, though the program would have taken its number.
def check_open_descriptors():
    for number in range(3, 9):
        both = f"-o /dev/fd/{number} {number}> a --key /dev/fd/{number + 1} {number + 1}> b"
        writes(f"{LULL} {both}", {"a": MAP, "b": KEY})
    writes(f"{LULL} -o /dev/fd/7 7> a --key k.csv", {"a": MAP, "k.csv": KEY})
    writes(f"{LULL} -o >(cat > a) --key >(cat > b)", {"a": MAP, "b": KEY})


def usual_names(stream):
    names = [f"/dev/{stream}", f"/dev/fd/{STREAMS.index(stream)}"]
    return [*names, "-"] if stream == "stdout" else names


# A standard stream that's closed, or open only for reading, is refused as a descriptor is.
def check_closed_stream(stream):
    number = STREAMS.index(stream)
    for name in sorted({*usual_names(stream), f"/dev//{stream}", *names_of(number)}):
        stream_is_refused(stream, name, closing=f"{number}>&-")

    if stream != "stdin":
        for name in usual_names(stream):
            stream_is_refused(stream, name, closing=f"{number}< map.png")


def stream_is_refused(stream, name, closing):
    usual = usual_names(stream)
    others = [(other, made) for other, made in GOOD_OUTPUTS if other not in usual]
    said = "" if stream == "stderr" else "standard output" if name == "-" else name
    is_refused_beside([*others, ("/dev/null", [])], name, said, closing)

    is_refused(f"{LULL} --key {name} {closing}", said)
    is_printed = stream == "stdout" and name in usual
    is_refused(f"{LULL} -o {name} {closing}", "standard output" if is_printed else said)


# A closed stream doesn't get in the way of the others, or of /dev/null.
def check_outputs_beside_closed_streams():
    writes(f"{LULL} -o map.png --key /dev/null <&- >&- 2>&-", {"map.png": MAP})
    writes(f"{LULL} -o - --key /dev/stdin 0> a 2>&-", {"-": MAP, "a": KEY})
    writes(f"{LULL} -o map.png --key /dev/stdout <&- > /dev/null 2>&-", {"map.png": MAP})
    writes(f"{LULL} -o map.png --key /dev/stderr <&- >&- 2> /dev/null", {"map.png": MAP})


# Giving - twice is a mistake even if it's closed, and /dev/null is a place like any other.
def check_same_place():
    assert run(f"{LULL} -o - --key - >&-")[0] == 2
    assert run(f"{LULL} -o /dev/null --key - > /dev/null")[0] == 2


def main():
    check_the_reported_cases()

    # These numbers go well past those that the program takes for itself.
    for number in range(3, 13):
        check_closed_descriptor(number)
    check_open_descriptors()

    for stream in STREAMS:
        check_closed_stream(stream)
    check_outputs_beside_closed_streams()
    check_same_place()


main()
