#!/usr/bin/env python3
"""Checks the built server for what a simulation can't show: real sockets, signals and sizes."""
import json
import os
import socket
import subprocess

PORT = int(os.environ["PORT"])


def start_draft(paragraphs):
    """Sends every paragraph before it reads anything, as a simple editor would."""
    editor = socket.create_connection(("127.0.0.1", PORT), timeout=50)
    lines = (json.dumps({"type": "paragraph", "text": text}) + "\n" for text in paragraphs)
    editor.sendall("".join(lines).encode())
    return editor, map(json.loads, editor.makefile("rb"))


def check_input_that_ends_early():
    editor, events = start_draft(["it is agreed"])
    editor.shutdown(socket.SHUT_WR)
    assert [event["type"] for event in events] == ["paragraph", "error", "report"]


def check_shutdown(server):
    _editor, events = start_draft(["it is agreed"])
    assert next(events)["type"] == "paragraph"
    server.terminate()
    assert [event["type"] for event in events] == ["error", "report"]
    assert server.wait(10) == 0


def main():
    command = [os.environ["PROGRAM"], "--listen", f"127.0.0.1:{PORT}"]
    server = subprocess.Popen(command, stdout=subprocess.PIPE)
    try:
        assert server.stdout.readline().startswith(b"listening on ")
        check_input_that_ends_early()
        check_shutdown(server)
    finally:
        server.kill()


main()
