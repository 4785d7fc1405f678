#!/usr/bin/env python3
"""Runs the built server, whose path is in PROGRAM, on real sockets."""
import os
import socket
import subprocess

PORT = int(os.environ["PORT"])
TOKEN = "a-long-token-for-the-test"


def start_server():
    server = subprocess.Popen(
        [os.environ["PROGRAM"], "--listen", f"127.0.0.1:{PORT}", "--meters", f"127.0.0.1:{PORT}"],
        env={**os.environ, "ENGINEERS": f"ana:{TOKEN}"},
        stdout=subprocess.PIPE,
    )
    assert server.stdout.readline().startswith(b"listening")
    return server


server = start_server()
try:
    engineer = socket.create_connection(("127.0.0.1", PORT), timeout=60)
    engineer.sendall(f"AUTH {TOKEN}\nADD casa\n".encode())
    replies = engineer.makefile()
    assert replies.readline() == "OK ana\n"
    assert replies.readline().startswith("OK ")
    server.terminate()
    assert server.wait(30) == 0
finally:
    server.kill()
