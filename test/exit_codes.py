#!/usr/bin/env python3
"""Checks the built server's exit codes for a bad option, and for data or a port that's in use."""
import os
import socket
import subprocess

PROGRAM = os.environ["PROGRAM"]
PORT = int(os.environ["PORT"])


def exit_code(port, *options):
    command = [PROGRAM, "--port", str(port), *options]
    return subprocess.run(command, capture_output=True, timeout=60).returncode


for option in ["--racks", "--speed"]:
    for value in ["0", "1001"]:
        assert exit_code(PORT, option, value) == 2, f"{option} {value}"

server = subprocess.Popen([PROGRAM, "--port", str(PORT)], stdout=subprocess.PIPE)
try:
    assert server.stdout.readline().startswith(b"listening"), "the server didn't start"
    assert exit_code(PORT + 1) == 3
    assert exit_code(PORT, "--data", "other") == 1

    stream = socket.create_connection(("127.0.0.1", PORT), timeout=60).makefile("rw")
    stream.write("FREEZER\n")
    stream.flush()
    assert stream.readline() == "OK 1\n"
    assert " racks_in_vault=20 " in stream.readline()
finally:
    server.kill()
