#!/usr/bin/env python3
"""Times a page of discussions over 96,000 pins while visitors flood the server with the same request.

It takes about two minutes. Usage: slow/crowd.py PROGRAM [PORT]
"""
import os
import pathlib
import statistics
import sys
import tempfile
import time

os.environ["PROGRAM"] = os.path.realpath(sys.argv[1])
os.environ["PORT"] = sys.argv[2] if len(sys.argv) > 2 else "8099"
sys.path.append(str(pathlib.Path(__file__).resolve().parent.parent / "test"))
from harness import call, flood, in_processes, join, join_as, log_in, new_reconstruction
from harness import pin, place, point, reconnect, register, running


def build(cora):
    """Returns the path of the discussions."""
    path = new_reconstruction(cora)
    fragments = [register(cora, f"Fragment {i}") for i in range(96)]
    scholars = [join_as(cora, f"scholar{i}", "scholar") for i in range(10)]

    def add(index):
        i, n = divmod(index, 1000)
        pin(scholars[i // 10], fragments[i], point(n % 10 * 50, n // 10 % 10 * 50, n // 100 * 50))

    in_processes(add, range(96_000))
    reconnect()
    for i, fragment in enumerate(fragments):
        place(cora, path, f"f{i}", i * 1000, fragment=fragment)
    return f"{path}/discussions"


def time_a_page(label, member, path):
    times = []
    for _ in range(9):
        reconnect()
        began = time.monotonic()
        assert len(call(member, "GET", path)["items"]) == 50
        times.append(time.monotonic() - began)
    print(f"{statistics.median(times):8.3f} s  {label} (at most {max(times):.3f} s)", flush=True)
    return statistics.median(times)


def main():
    with running(head="cora"):
        cora = log_in("cora")
        ann, vic = join_as(cora, "ann", "scholar"), join("vic")
        visitors = [join(f"visitor{i}") for i in range(100)]
        path = build(cora)

        time_a_page("Ann, alone", ann, path)
        with flood(visitors[:1], [path], {200, 429}):
            with_one = time_a_page("Ann, while one visitor floods", ann, path)
            time_a_page("Vic, while one visitor floods", vic, path)
        with flood(visitors, [path], {200, 429}):
            assert time_a_page("Ann, while 100 visitors flood", ann, path) < 2 * with_one


with tempfile.TemporaryDirectory() as folder:
    os.chdir(folder)
    main()
