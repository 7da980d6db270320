"""The setup that the Python scripts here share. They start in an empty folder."""
import datetime
import json
import os
import pathlib
import random
import subprocess

FIRST_NIGHT = datetime.date(2027, 1, 7)
rng = random.Random(1)
shore, ship = pathlib.Path("shore"), pathlib.Path("ship")
shore.mkdir()
ship.mkdir()


def day(n):
    return str(FIRST_NIGHT + datetime.timedelta(n))


def new_file(name, size):
    (shore / name).write_bytes(rng.randbytes(size))
    return name


def write_catalog(**catalog):
    (shore / "catalog.json").write_text(json.dumps(catalog))


def shipmirror(*arguments):
    # A command takes about a second. The limit leaves room for a slow machine.
    command = [os.environ["PROGRAM"], *arguments]
    return subprocess.run(command, check=True, capture_output=True, text=True, timeout=20).stdout


def index_shore():
    shipmirror("index", "shore")


def on_night(n, command):
    return shipmirror(command, "shore", "ship", "--night", day(n))


def bytes_copied():
    arrived = [*ship.glob(".mirror/files/*"), *ship.glob(".mirror/parts/*")]
    return sum(file.stat().st_size for file in arrived)
