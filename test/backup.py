#!/usr/bin/env python3
"""Backs up and restores a built server by README.md's steps."""
import glob
import subprocess

from offices import PORT, Office, id_of


def shell(commands):
    subprocess.run(commands, shell=True, check=True)


def back_up(office):
    office.stop()
    shell("cp -a south backup && diff -r south backup && sync -f backup")
    office.start()


def restore(office):
    office.kill()
    shell("rm -r south && cp -a backup south")


def main():
    with Office("south", PORT) as south:
        south.start()
        south.log_in().expect_delivered("inbox", b"owls", 1)
        back_up(south)
        south.log_in().expect_delivered("inbox", b"eels", 2)

        restore(south)
        south.start(options=["--numbers-from", "1000"])
        client = south.log_in()
        assert client.fetch("inbox 1") == b"owls"
        client.expect_delivered("inbox", b"bats", 1000)

        # Such a backup records where its log ends, so one that's cut short doesn't open.
        restore(south)
        for path in glob.glob("south/state.[01]"):
            with open(path, "r+b") as log:
                text = log.read()
                if id_of(b"owls").encode() in text:
                    log.truncate(text.index(id_of(b"owls").encode()))
        south.expect_no_start(4)


main()
