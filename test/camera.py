#!/usr/bin/env python3
# No line may wait for a later frame, however many real cores there are, and however frames arrive.
import os
import signal
import subprocess

from helpers import PROGRAM, run

BURSTS = [2, 1, 1, 3, 20, 1]

signal.alarm(60)  # A line that's held back would block a read for good.
sky = run("make-sky", "--frames", sum(BURSTS), "--width", 40, "--height", 40)
frame_size = len(sky) // sum(BURSTS)

for cores in ["1", "2", "4"]:
    with subprocess.Popen(
        [PROGRAM, "forecast"],
        stdin=subprocess.PIPE,
        stdout=subprocess.PIPE,
        env={**os.environ, "STET_CORES": cores},
    ) as tool:
        sent = 0
        for burst in BURSTS:
            tool.stdin.write(sky[sent * frame_size : (sent + burst) * frame_size])
            tool.stdin.flush()
            for number in range(max(sent + 1, 2), sent + burst + 1):
                assert tool.stdout.readline().startswith(b"frame %d: " % number)
            sent += burst

        # With its reader gone, it ends at the next line, though the camera is still there.
        tool.stdout.close()
        tool.stdin.write(sky[:frame_size])
        tool.stdin.flush()
        assert tool.wait() == 141
