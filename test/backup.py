#!/usr/bin/env python3
"""Backs up and restores a built server by README.md's steps."""
import glob
import subprocess

from offices import PORT, Office, id_of


def shell(commands):
    subprocess.run(commands, shell=True, check=True)


def back_up(office):
    office.stop()
    shell("cp -a south backup && diff -r south backup && sync -f backup")
    office.start()


def restore(office):
    office.kill()
    shell("rm -r south && cp -a backup south")


def main():
    with Office("south", PORT) as south:
        south.start()
        assert south.log_in().ask("DELIVER inbox 4", b"owls") == f"OK inbox 1 {id_of(b'owls')}"
        back_up(south)
        assert south.log_in().ask("DELIVER inbox 4", b"eels") == f"OK inbox 2 {id_of(b'eels')}"

        restore(south)
        south.start(options=["--numbers-from", "1000"])
        client = south.log_in()
        assert client.ask("FETCH inbox 1") == "OK 4" and client.input.read(4) == b"owls"
        assert client.ask("DELIVER inbox 4", b"bats") == f"OK inbox 1000 {id_of(b'bats')}"

        # Such a backup records where its log ends, so one that's cut short doesn't open.
        restore(south)
        for path in glob.glob("south/state.[01]"):
            with open(path, "r+b") as log:
                text = log.read()
                if id_of(b"owls").encode() in text:
                    log.truncate(text.index(id_of(b"owls").encode()))
        try:
            south.start()
        except AssertionError:
            assert south.process.wait(30) == 4
        else:
            raise AssertionError("it started with a log that was cut short")


main()
