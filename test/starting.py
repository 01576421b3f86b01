#!/usr/bin/env python3
"""Checks what a built server's start does to its data folder, on a real file system."""
import os

from offices import PORT, Office


def main():
    os.umask(0)
    must_be_there = {"DATA_THERE": "1"}
    with Office("south", PORT) as south:
        south.expect_no_start(2, settings=must_be_there)
        south.expect_no_start(2, options=["--pause", "0s"])
        assert not os.path.exists("south")

        south.start()
        south.log_in().expect_delivered("inbox", b"owls", 1)
        south.stop()
        paths = []
        for folder, _, files in os.walk("south"):
            paths += [folder] + [os.path.join(folder, file) for file in files]
        assert len(paths) > 1
        assert [path for path in paths if os.stat(path).st_mode & 0o077] == []

        south.start(settings=must_be_there)
        assert south.log_in().fetch("inbox 1") == b"owls"


main()
