#!/usr/bin/env python3
"""The built program's reports obey the rules, and are byte for byte the ones that were recorded.

The digests catch any change to a seed's maze. One that's meant needs new digests, but has to pass
`checked_score` as it is.

To time the first four levels in full instead, run `PROGRAM=tmp/main test/report_digests.py --time`.
"""
import hashlib
import sys
import time

from program import run
from report_check import checked_score
from sample_levels import ODD, level, strip, winding


def check(name, puzzle, trials, digest):
    start = time.monotonic()
    report = run(puzzle, "--trials", trials)
    found = hashlib.sha256(report.encode()).hexdigest()[:12]
    print(f"{name}: {time.monotonic() - start:.3f} s")
    checked_score(puzzle, report)
    assert found == digest, f"the report's digest is {found}"


if sys.argv[1:] == ["--time"]:
    check("20 by 15", level(20, 15, 4, 20), 10_000_000, "9eaf71fe8aee")
    check("27 by 19", level(27, 19, 6, 40), 10_000_000, "94b1eb89ee68")
    check("64 by 64", level(64, 64, 5, 80), 2_000_000, "8d63bc319060")
    check("128 by 128", level(128, 128, 5, 150), 200_000, "219cfb535784")
else:
    check("20 by 15", level(20, 15, 4, 20), 1_000_000, "ba1b33dbf235")
    check("27 by 19", level(27, 19, 6, 40), 1_000_000, "0a3d152ccc4a")
    check("64 by 64", level(64, 64, 5, 80), 200_000, "7735ad391bfc")
    check("128 by 128", level(128, 128, 5, 150), 20_000, "d389c0202235")
    check("tiny", level(4, 3, 2, 5), 1_000_000, "c318988106a4")
    check("no rocks", level(40, 40, 3, 50, rocks=0), 100_000, "314953a378ce")
    check("odd shapes", level(33, 24, 4, 30, shapes=ODD), 300_000, "7464b62b5bb7")
    check("long route", level(24, 20, 12, 30, laps=3), 100_000, "c442ad26fecb")
    check("tall", level(12, 300, 4, 60), 30_000, "b04e50415ddc")
    check("wide", level(300, 12, 4, 60), 30_000, "c8b6d65023ce")
    check("large", level(300, 300, 4, 100), 3_000, "0efb487d1b3f")
    check("winding", winding(120), 20_000, "2b8b8a75dd87")
    check("winding and large", winding(500), 1_000, "03f125c520c4")

    # Distances are kept in 16 bits up to the first of these sizes.
    check("strip of 65533", strip(65_533), 2_000, "33a5f2382ad5")
    check("strip of 65534", strip(65_534), 2_000, "96dfd3386f1e")
    check("strip of 70000", strip(70_000), 2_000, "cc36731c9e09")
