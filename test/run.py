#!/usr/bin/env python3
"""Checks the built server, for what a simulation can't show: real sockets, files and sizes, and a
relay that asks for a login and puts a mail off after it has received all of it."""
import base64
import contextlib
import csv
import email
import email.policy
import http.client
import io
import json
import os
import re
import resource
import shutil
import socketserver
import ssl
import subprocess
import threading
import time

PASSWORD = "a long password"


class Relay(socketserver.BaseRequestHandler):
    """An SMTP relay with STARTTLS, which answers 451 to the first copy of each mail in `put_off`,
    once it has called that mail's function, and 550 to each address in `unknown`."""

    accepted = {}  # The mails that it took, by recipient.
    put_off = {}  # By subject.
    unknown = set()

    def say(self, line):
        self.request.sendall(line.encode() + b"\r\n")

    def handle(self):
        self.lines = self.request.makefile("rb")
        self.say("220 ready")
        while line := self.lines.readline().decode().strip():
            if line == "STARTTLS":
                self.say("220 go on")
                self.request = self.server.tls.wrap_socket(self.request, server_side=True)
                self.lines = self.request.makefile("rb")
            elif line.startswith("EHLO"):
                self.say("250-relay\r\n250-STARTTLS\r\n250 AUTH PLAIN")
            elif line.startswith("AUTH"):
                is_right = base64.b64decode(line.split()[2]) == b"\0library\0secret"
                self.say("235 welcome" if is_right else "535 no")
            elif line.startswith("RCPT") and re.search("<(.*)>", line)[1] in self.unknown:
                self.say("550 mailbox unavailable")
            elif line == "DATA":
                self.receive_mail()
            elif line == "QUIT":
                return
            else:
                self.say("250 ok")

    def receive_mail(self):
        self.say("354 go on")
        data = b""
        while (line := self.lines.readline()) != b".\r\n":
            if not line:
                return
            data += line
        mail = email.message_from_bytes(data, policy=email.policy.default)
        if mail["subject"] in self.put_off:
            self.put_off.pop(mail["subject"])()
            self.say("451 later")
        else:
            self.accepted.setdefault(str(mail["to"]), []).append(mail)
            self.say("250 taken")


def start_relay():
    subprocess.run(
        "openssl req -x509 -newkey ec -pkeyopt ec_paramgen_curve:P-256 -nodes -days 1"
        " -subj /CN=relay -addext subjectAltName=IP:127.0.0.1"
        " -addext basicConstraints=critical,CA:false -keyout key.pem -out cert.pem".split(),
        check=True,
        capture_output=True,
    )
    relay = socketserver.ThreadingTCPServer(("127.0.0.1", 0), Relay)
    relay.daemon_threads = True
    relay.tls = ssl.SSLContext(ssl.PROTOCOL_TLS_SERVER)
    relay.tls.load_cert_chain("cert.pem", "key.pem")
    threading.Thread(target=relay.serve_forever, daemon=True).start()
    return relay


def start_server(relay, **more_settings):
    settings = {
        "SMTP": f"127.0.0.1:{relay.server_address[1]}",
        "SMTP_LOGIN": "library:secret@127.0.0.1",
        "SSL_CERT_FILE": os.path.abspath("cert.pem"),
        "DATA": "data",
        "MAIL_FROM": "library@example.org",
        "ADMIN_EMAIL": "admin@example.org",
        "ADMIN_PASSWORD": PASSWORD,
    }
    server = subprocess.Popen(
        [os.environ["PROGRAM"]],
        env=os.environ | settings | more_settings,
        stdout=subprocess.PIPE,
        stderr=open("log", "a"),
    )
    assert server.stdout.readline(), "the server didn't start"
    return server


def stop(server):
    server.terminate()
    assert server.wait(30) == 0, "the server didn't stop cleanly"


def stop_writes(server, seconds):
    """Keeps the server from writing its files for a while, as a full disk would."""
    limits = resource.prlimit(server.pid, resource.RLIMIT_FSIZE)
    resource.prlimit(server.pid, resource.RLIMIT_FSIZE, (0, limits[1]))
    threading.Timer(seconds, resource.prlimit, [server.pid, resource.RLIMIT_FSIZE, limits]).start()


def call(method, path, body=None, token=None, status=200):
    headers = {"content-type": "application/json"}
    if token:
        headers["authorization"] = f"Bearer {token}"
    connection = http.client.HTTPConnection("127.0.0.1", int(os.environ["PORT"]), timeout=60)
    connection.request(method, path, body and json.dumps(body), headers)
    reply = connection.getresponse()
    text = reply.read().decode("utf-8-sig")
    connection.close()
    assert reply.status == status, (method, path, reply.status, text)
    return json.loads(text) if "json" in reply.getheader("content-type", "") else text


def wait_until(condition):
    deadline = time.monotonic() + 30
    while not (found := condition()):
        assert time.monotonic() < deadline, "it didn't happen in time"
        time.sleep(0.02)
    return found


def join(address, mailbox=None):
    mailbox = mailbox or address
    call("POST", "/join/code", {"email": address}, status=202)
    wait_until(lambda: Relay.accepted.get(mailbox))
    code = re.search(r"code: (\S+)", Relay.accepted.pop(mailbox)[0].get_content())[1]
    joining = {"email": address, "password": PASSWORD, "code": code}
    return call("POST", "/join", joining, status=201)["token"]


def waiting(admin):
    return list(csv.DictReader(io.StringIO(call("GET", "/waiting.csv", token=admin))))


def send_records(key, saved):
    """Adds each record that's accepted to `saved`, until the server stops taking them."""
    with contextlib.suppress(OSError, http.client.HTTPException, AssertionError):
        for number in range(100_000):
            record = {"id": f"r{number}", "series": f"R{number}", "label": "1"}
            call("POST", "/records", record, key, 201)
            saved.append(record)


def main():
    relay = start_relay()
    server = start_server(relay)
    try:
        admin = call("POST", "/login", {"email": "admin@example.org", "password": PASSWORD})["token"]
        key = call("POST", "/keys", {"label": "script", "password": PASSWORD}, admin, 201)["key"]
        ann = join("ann@example.com")

        # As many follows as a patron may have, with names as long as they may be.
        names = [f"{i:04}" + "本" * 196 for i in range(1000)]
        for name in names:
            call("PUT", "/follows", {"series": name, "last_read": "998"}, ann)
        call("PUT", "/follows", {"series": "One more", "last_read": "1"}, ann, 409)

        server.kill()
        server.wait()
        shutil.copytree("data", "backup")
        server = start_server(relay)
        assert [row["series"] for row in waiting(admin)] == names

        # The widest range, in the longest label.
        record = {"id": "1" * 200, "series": names[0], "label": "Omnibus 0–999.5".ljust(200)}
        call("POST", "/records", record, key, 201)
        mail = wait_until(lambda: Relay.accepted.get("ann@example.com"))[0]
        assert mail["subject"] == f"Now at the library: {names[0]}, volume 999"
        assert mail.get_content().startswith("Your next unread volume has just been catalogued")
        assert len(waiting(admin)) == 999

        # The relay didn't take these, so they go back in the queue, the second once it can be saved.
        undelivered = lambda: call("GET", "/undelivered", token=admin)["notices"]
        for count, meanwhile in enumerate([lambda: None, lambda: stop_writes(server, 2)], 1):
            name = names[-count]
            Relay.put_off[f"Now at the library: {name}, volume 999"] = meanwhile
            call("POST", "/records", {"id": name[:4], "series": name, "label": "999"}, key, 201)
            wait_until(lambda: not Relay.put_off)
            wait_until(lambda: [it["delivery"] for it in undelivered()] == ["queued"] * count)
        assert len(Relay.accepted["ann@example.com"]) == 1

        # An international domain is sent in ASCII, since this relay doesn't offer SMTPUTF8.
        bo = join("bo@bücher.example", mailbox="bo@xn--bcher-kva.example")
        cy = join("cy@example.com")
        for patron in bo, cy:
            call("PUT", "/follows", {"series": "Saga", "last_read": "3"}, patron)
        Relay.unknown.add("cy@example.com")
        call("POST", "/records", {"id": "3", "series": "Saga", "label": "4"}, key, 201)
        wait_until(lambda: Relay.accepted.get("bo@xn--bcher-kva.example"))
        wait_until(lambda: "failed" in [notice["delivery"] for notice in undelivered()])
        wait_until(lambda: "mailbox unavailable" in open("log").read())
        assert "saga" not in open("log").read().lower()

        Relay.unknown.clear()
        retried = call("POST", "/undelivered/retry", {"patron": "Cy@example.com"}, admin)
        assert retried == {"queued": 1}
        mail = wait_until(lambda: Relay.accepted.get("cy@example.com"))[0]
        assert mail["subject"] == "Now at the library: Saga, volume 4"
        assert call("POST", "/undelivered/retry", {"patron": "BO@BÜCHER.example"}, admin) == {"queued": 0}

        # The backup is from before Ann's mail about the first record.
        server.kill()
        server.wait()
        shutil.rmtree("data")
        shutil.copytree("backup", "data")
        server = start_server(relay, CATCH_UP="yes")
        call("POST", "/records", record, key, 201)
        server.kill()
        server.wait()
        server = start_server(relay)
        assert [notice["delivery"] for notice in undelivered()] == ["unconfirmed"]
        call("POST", "/records", {"id": "4", "series": names[2], "label": "999"}, key, 201)
        wait_until(lambda: len(Relay.accepted["ann@example.com"]) > 1)
        assert [mail["subject"] for mail in Relay.accepted["ann@example.com"]] == [
            f"Now at the library: {name}, volume 999" for name in (names[0], names[2])
        ]

        call("DELETE", "/patrons?email=ann@example.com", token=admin, status=204)
        assert waiting(admin) == [] and undelivered() == []

        # A backup by README.md's steps has every record that was saved before the server stopped.
        saved = []
        script = threading.Thread(target=send_records, args=[key, saved])
        script.start()
        wait_until(lambda: len(saved) > 100)
        stop(server)
        script.join()
        subprocess.run("cp -aL data backup-2", shell=True, check=True)
        server = start_server(relay)
        stop(server)
        subprocess.run("mv data data.old && cp -a backup-2 data", shell=True, check=True)
        server = start_server(relay, CATCH_UP="yes")
        for record in saved:
            call("POST", "/records", record, key, 200)

        stop(server)
    finally:
        server.kill()
        print(*open("log").readlines()[-20:], sep="")


if __name__ == "__main__":
    main()
