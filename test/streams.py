#!/usr/bin/env python3
"""An output holds the file and nothing else, wherever standard output and standard error lead.

This is a script because the simulated machine's /dev/stdout doesn't lead to a stream.
"""
import itertools
import os
import pathlib
import subprocess

# The last one names a file that a stream may be redirected to.
OUTPUTS = ["/dev/stdout", "/dev/fd/1", "/dev/stderr", "/dev/fd/2", "first"]
PLACES = ["pipe", "first", "second"]
REFUSAL = "the report or a note would be mixed into this output"


def run(command, out, stdout, stderr):
    """Returns the exit code, and what each place holds afterward."""
    reader, writer = os.pipe()
    with open(writer, "wb") as pipe, open("first", "wb") as first, open("second", "wb") as second:
        streams = dict(pipe=pipe, first=first, second=second, nowhere=subprocess.DEVNULL)
        arguments = [os.environ["PROGRAM"], *command.split(), "-o", out]
        code = subprocess.run(arguments, stdout=streams[stdout], stderr=streams[stderr]).returncode
    with open(reader, "rb") as pipe:
        held = dict(pipe=pipe.read())
    return code, held | {name: pathlib.Path(name).read_bytes() for name in ["first", "second"]}


pathlib.Path("records").write_text('{"id": "root"}')
pathlib.Path("found").write_text("/")
pathlib.Path("missing").write_text("/nothing")  # This brings a note on standard error.
assert run("pack records", "file", "pipe", "pipe")[0] == 0
file = pathlib.Path("file").read_bytes()  # With one record, arrange has to write the same bytes.

commands = ["pack records", "arrange file found", "arrange file missing"]
for case in itertools.product(commands, OUTPUTS, PLACES, PLACES):
    command, out, stdout, stderr = case
    place = dict(zip(OUTPUTS, [stdout, stdout, stderr, stderr, "first"]))[out]
    code, held = run(*case)
    if code == 0:
        assert held[place] == file, (case, held)

    # pack prints nothing, so only arrange has a reason to refuse.
    if command.startswith("arrange") and place in (stdout, stderr):
        expected = dict.fromkeys(PLACES, b"") | {stderr: f"slowlink: {out}: {REFUSAL}\n".encode()}
        assert (code, held) == (2, expected), (case, code, held)
    else:
        assert code == 0, (case, code, held)

# Nothing is kept there, so nothing can be spoiled.
for streams in itertools.product(["pipe", "nowhere"], repeat=2):
    assert run("arrange file missing", "/dev/null", *streams)[0] == 0, streams
