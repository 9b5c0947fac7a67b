#!/usr/bin/env python3
"""Checks the built server, for what a simulation can't show: real sockets, files and sizes."""
import http.client
import json
import os
import re
import subprocess
import time

SETTINGS = {"SMTP": "log", "MAIL_FROM": "library@example.org"}
PASSWORD = "a long password"


def start():
    with open("server.log", "a") as log:
        server = subprocess.Popen(
            [os.environ["PROGRAM"]], env=os.environ | SETTINGS, stdout=subprocess.PIPE, stderr=log
        )
    assert server.stdout.readline(), "the server didn't start"
    return server


def call(method, path, body=None, token=None, status=200):
    headers = {"content-type": "application/json"}
    if token:
        headers["authorization"] = f"Bearer {token}"
    connection = http.client.HTTPConnection("127.0.0.1", int(os.environ["PORT"]), timeout=60)
    connection.request(method, path, body and json.dumps(body), headers)
    reply = connection.getresponse()
    text = reply.read().decode("utf-8-sig")
    connection.close()
    assert reply.status == status, (method, path, reply.status, text)
    return json.loads(text) if "json" in reply.getheader("content-type", "") else text


def logged(pattern):
    """Waits for the pattern to be in the log, where mail goes, and returns its matches."""
    for _ in range(600):
        with open("server.log") as log:
            if matches := re.findall(pattern, log.read()):
                return matches
        time.sleep(0.05)
    raise AssertionError(f"{pattern} wasn't logged")


def join(email):
    call("POST", "/join/code", {"email": email}, status=202)
    code = logged(r"use this code: ([\w-]+)")[-1]
    joining = {"email": email, "password": PASSWORD, "code": code}
    return call("POST", "/join", joining, status=201)["token"]


server = start()
try:
    ann = join("ann@example.com")
    call("PUT", "/follows", {"series": "Saga", "last_read": "3"}, ann)

    server.kill()
    server.wait()
    server = start()
    assert call("GET", "/follows", token=ann)["follows"][0]["last_read"] == "3"

    server.terminate()
    assert server.wait(30) == 0, "the server didn't stop cleanly"
finally:
    server.kill()
