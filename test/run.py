#!/usr/bin/env python3
"""Checks the built server, for what a simulation can't show: real sockets, files and sizes, and a
relay that asks for a login and puts a mail off after it has received all of it.

Each test has a new server, with no data, and a new relay. So a new scene is just another test."""
import base64
import contextlib
import csv
import email
import email.policy
import http.client
import io
import json
import os
import pathlib
import re
import resource
import socketserver
import ssl
import subprocess
import tempfile
import threading
import time
import unittest

PASSWORD = "a long password"

# As many names as a patron may follow, each as long as a name may be.
LONG_NAMES = [f"{i:04}" + "本" * 196 for i in range(1000)]

# The widest range, in the longest label and under the longest id.
LARGEST_RECORD = ("1" * 200, LONG_NAMES[0], "Omnibus 0–999.5".ljust(200))


class Relay(socketserver.ThreadingTCPServer):
    """An SMTP relay with STARTTLS. Its certificate is cert.pem, in `folder`."""

    daemon_threads = True

    def __init__(self, folder):
        super().__init__(("127.0.0.1", 0), RelaySession)
        self.accepted = {}  # The mails that it took, by recipient.
        self.unknown = set()  # The addresses that get 550.

        # The next mail with one of these subjects gets 451, once its function has been called.
        self.put_off = {}

        subprocess.run(
            "openssl req -x509 -newkey ec -pkeyopt ec_paramgen_curve:P-256 -nodes -days 1"
            " -subj /CN=relay -addext subjectAltName=IP:127.0.0.1"
            " -addext basicConstraints=critical,CA:false -keyout key.pem -out cert.pem".split(),
            cwd=folder,
            check=True,
            capture_output=True,
        )
        self.tls = ssl.SSLContext(ssl.PROTOCOL_TLS_SERVER)
        self.tls.load_cert_chain(folder / "cert.pem", folder / "key.pem")
        threading.Thread(target=self.serve_forever, daemon=True).start()

    def subjects(self, address):
        return [mail["subject"] for mail in self.accepted.get(address, [])]

    def wait_for_mail(self, address):
        return wait_until(lambda: self.accepted.get(address))[0]


class RelaySession(socketserver.BaseRequestHandler):
    def say(self, line):
        self.request.sendall(line.encode() + b"\r\n")

    def handle(self):
        self.lines = self.request.makefile("rb")
        self.say("220 ready")
        while line := self.lines.readline().decode().strip():
            if line == "STARTTLS":
                self.say("220 go on")
                self.request = self.server.tls.wrap_socket(self.request, server_side=True)
                self.lines = self.request.makefile("rb")
            elif line.startswith("EHLO"):
                self.say("250-relay\r\n250-STARTTLS\r\n250 AUTH PLAIN")
            elif line.startswith("AUTH"):
                is_right = base64.b64decode(line.split()[2]) == b"\0library\0secret"
                self.say("235 welcome" if is_right else "535 no")
            elif line.startswith("RCPT") and re.search("<(.*)>", line)[1] in self.server.unknown:
                self.say("550 mailbox unavailable")
            elif line == "DATA":
                self.receive_mail()
            elif line == "QUIT":
                return
            else:
                self.say("250 ok")

    def finish(self):
        self.lines.close()
        self.request.close()  # The base class knows only the socket from before STARTTLS.

    def receive_mail(self):
        self.say("354 go on")
        data = b""
        while (line := self.lines.readline()) != b".\r\n":
            if not line:
                return
            data += line
        mail = email.message_from_bytes(data, policy=email.policy.default)
        if mail["subject"] in self.server.put_off:
            self.server.put_off.pop(mail["subject"])()
            self.say("451 later")
        else:
            self.server.accepted.setdefault(str(mail["to"]), []).append(mail)
            self.say("250 taken")


class Server:
    """The built program, which keeps its data and its log in `folder`."""

    def __init__(self, folder, relay):
        self.folder = folder
        self.settings = {
            "SMTP": f"127.0.0.1:{relay.server_address[1]}",
            "SMTP_LOGIN": "library:secret@127.0.0.1",
            "SSL_CERT_FILE": str(folder / "cert.pem"),
            "DATA": "data",
            "MAIL_FROM": "library@example.org",
            "ADMIN_EMAIL": "admin@example.org",
            "ADMIN_PASSWORD": PASSWORD,
        }

    def start(self, **more_settings):
        with open(self.folder / "log", "a") as log:
            self.process = subprocess.Popen(
                [os.environ["PROGRAM"]],
                cwd=self.folder,
                env=os.environ | self.settings | more_settings,
                stdout=subprocess.PIPE,
                stderr=log,
            )
        assert self.process.stdout.readline(), "the server didn't start"

    def stop(self):
        self.process.terminate()
        self.process.communicate(timeout=30)
        assert self.process.returncode == 0, "the server didn't stop cleanly"

    def kill(self):
        with self.process:
            self.process.kill()

    def log(self):
        return (self.folder / "log").read_text()

    def block_writes(self, seconds):
        """Keeps the server from writing its files for a while, as a full disk would."""
        limit = (self.process.pid, resource.RLIMIT_FSIZE)
        usual = resource.prlimit(*limit)
        resource.prlimit(*limit, (0, usual[1]))
        threading.Timer(seconds, resource.prlimit, [*limit, usual]).start()

    # These two run README.md's commands.
    def back_up(self):
        subprocess.run("cp -aL data backup", shell=True, cwd=self.folder, check=True)

    def restore(self):
        command = "mv data data.old && cp -a backup data"
        subprocess.run(command, shell=True, cwd=self.folder, check=True)


def call(method, path, body=None, token=None, status=200):
    headers = {"content-type": "application/json"}
    if token:
        headers["authorization"] = f"Bearer {token}"
    connection = http.client.HTTPConnection("127.0.0.1", int(os.environ["PORT"]), timeout=60)
    connection.request(method, path, body and json.dumps(body), headers)
    reply = connection.getresponse()
    text = reply.read().decode("utf-8-sig")
    connection.close()
    assert reply.status == status, (method, path, reply.status, text)
    return json.loads(text) if "json" in reply.getheader("content-type", "") else text


def wait_until(condition):
    deadline = time.monotonic() + 30
    while not (found := condition()):
        assert time.monotonic() < deadline, "it didn't happen in time"
        time.sleep(0.02)
    return found


def follow(patron, series, last_read, status=200):
    call("PUT", "/follows", {"series": series, "last_read": last_read}, patron, status)


def subject(series, volume):
    return f"Now at the library: {series}, volume {volume}"


class Scene(unittest.TestCase):
    """What each test starts with, and the steps that they share."""

    def setUp(self):
        folder = pathlib.Path(tempfile.mkdtemp(dir=".")).resolve()
        self.relay = Relay(folder)
        self.addCleanup(self.relay.server_close)
        self.addCleanup(self.relay.shutdown)
        self.server = Server(folder, self.relay)
        self.addCleanup(lambda: print(*self.server.log().splitlines()[-20:], sep="\n"))
        self.addCleanup(self.server.kill)
        self.server.start()

        login = {"email": "admin@example.org", "password": PASSWORD}
        self.admin = call("POST", "/login", login)["token"]
        new_key = {"label": "script", "password": PASSWORD}
        self.key = call("POST", "/keys", new_key, self.admin, 201)["key"]

    def join(self, address, mailbox=None):
        mailbox = mailbox or address
        call("POST", "/join/code", {"email": address}, status=202)
        code = re.search(r"code: (\S+)", self.relay.wait_for_mail(mailbox).get_content())[1]
        del self.relay.accepted[mailbox]
        joining = {"email": address, "password": PASSWORD, "code": code}
        return call("POST", "/join", joining, status=201)["token"]

    def ann_waits_for_999(self, names):
        ann = self.join("ann@example.com")
        for name in names:
            follow(ann, name, "998")
        return ann

    def send_record(self, id, series, label, status=201):
        call("POST", "/records", {"id": id, "series": series, "label": label}, self.key, status)

    def retry(self, address):
        return call("POST", "/undelivered/retry", {"patron": address}, self.admin)

    def waiting_series(self):
        sheet = call("GET", "/waiting.csv", token=self.admin)
        return [row["series"] for row in csv.DictReader(io.StringIO(sheet))]

    def deliveries(self):
        return [it["delivery"] for it in call("GET", "/undelivered", token=self.admin)["notices"]]


class Sizes(Scene):
    def test_the_most_follows_outlast_a_kill_and_one_more_is_refused(self):
        ann = self.ann_waits_for_999(LONG_NAMES)
        follow(ann, "One more", "1", status=409)
        self.server.kill()
        self.server.start()
        self.assertEqual(self.waiting_series(), LONG_NAMES)

    def test_the_largest_record_is_mailed_about(self):
        self.ann_waits_for_999(LONG_NAMES)
        self.send_record(*LARGEST_RECORD)
        mail = self.relay.wait_for_mail("ann@example.com")
        self.assertRegex(mail.get_content(), "^Your next unread volume has just been catalogued")
        self.assertEqual(self.waiting_series(), LONG_NAMES[1:])
        self.assertEqual(self.relay.subjects("ann@example.com"), [subject(LONG_NAMES[0], 999)])

    def test_a_removed_patron_with_the_most_follows_is_on_no_list(self):
        self.server.stop()
        self.server.start(CATCH_UP="yes")  # So that her mail stays listed.
        self.ann_waits_for_999(LONG_NAMES)
        self.send_record(*LARGEST_RECORD)
        self.assertEqual(self.deliveries(), ["unconfirmed"])

        call("DELETE", "/patrons?email=ann@example.com", token=self.admin, status=204)
        self.assertEqual((self.waiting_series(), self.deliveries()), ([], []))


class Mail(Scene):
    def put_off_mail(self, series, meanwhile=lambda: None):
        self.relay.put_off[subject(series, 999)] = meanwhile
        self.send_record(series[:4], series, "999")
        wait_until(lambda: not self.relay.put_off)

    def test_each_mail_that_is_put_off_is_requeued(self):
        self.ann_waits_for_999(LONG_NAMES[:2])
        for count, name in enumerate(LONG_NAMES[:2], 1):
            self.put_off_mail(name)
            wait_until(lambda: self.deliveries() == ["queued"] * count)
        self.assertEqual(self.relay.subjects("ann@example.com"), [])

    def test_a_mail_that_is_put_off_while_nothing_can_be_saved_is_requeued_afterward(self):
        self.ann_waits_for_999(LONG_NAMES[:1])
        self.put_off_mail(LONG_NAMES[0], meanwhile=lambda: self.server.block_writes(seconds=2))
        wait_until(lambda: self.deliveries() == ["queued"])
        self.assertEqual(self.relay.subjects("ann@example.com"), [])

    def test_an_international_address_is_mailed_in_ascii_and_matched_in_any_case(self):
        mailbox = "bo@xn--bcher-kva.example"  # This relay doesn't offer SMTPUTF8.
        follow(self.join("bo@bücher.example", mailbox), "Saga", "3")
        self.send_record("b1", "Saga", "4")
        self.assertEqual(self.relay.wait_for_mail(mailbox)["subject"], subject("Saga", 4))
        self.assertEqual(self.retry("BO@BÜCHER.example"), {"queued": 0})

    def refuse_mail(self, address):
        follow(self.join(address), "Saga", "3")
        self.relay.unknown.add(address)
        self.send_record("b1", "Saga", "4")
        wait_until(lambda: self.deliveries() == ["failed"])
        self.relay.unknown.clear()

    def test_a_refusal_stops_no_other_mail_and_is_logged_without_the_series(self):
        follow(self.join("bo@example.com"), "Saga", "3")
        self.refuse_mail("cy@example.com")
        self.relay.wait_for_mail("bo@example.com")
        wait_until(lambda: "mailbox unavailable" in self.server.log())
        self.assertNotIn("saga", self.server.log().lower())

    def test_a_retry_sends_a_refused_mail(self):
        self.refuse_mail("cy@example.com")
        self.assertEqual(self.retry("Cy@example.com"), {"queued": 1})
        self.assertEqual(self.relay.wait_for_mail("cy@example.com")["subject"], subject("Saga", 4))


class Backups(Scene):
    def test_a_restore_repeats_no_mail_and_later_mail_goes(self):
        self.ann_waits_for_999(LONG_NAMES)
        self.server.kill()
        self.server.back_up()
        self.server.start()
        self.send_record(*LARGEST_RECORD)
        self.relay.wait_for_mail("ann@example.com")

        self.server.kill()
        self.server.restore()
        self.server.start(CATCH_UP="yes")
        self.send_record(*LARGEST_RECORD)
        self.server.kill()
        self.server.start()
        self.assertEqual(self.deliveries(), ["unconfirmed"])

        self.send_record("b2", LONG_NAMES[1], "999")
        wait_until(lambda: len(self.relay.subjects("ann@example.com")) > 1)
        expected = [subject(name, 999) for name in LONG_NAMES[:2]]
        self.assertEqual(self.relay.subjects("ann@example.com"), expected)

    def send_records(self, saved):
        """Adds each record that's accepted to `saved`, until the server stops taking them."""
        with contextlib.suppress(OSError, http.client.HTTPException, AssertionError):
            for number in range(100_000):
                record = (f"r{number}", f"R{number}", "1")
                self.send_record(*record)
                saved.append(record)

    def test_a_backup_has_every_record_that_was_saved_before_the_server_stopped(self):
        saved = []
        script = threading.Thread(target=self.send_records, args=[saved])
        script.start()
        wait_until(lambda: len(saved) > 100)
        self.server.stop()
        script.join()
        self.server.back_up()
        self.server.start()

        self.server.stop()
        self.server.restore()
        self.server.start(CATCH_UP="yes")
        for record in saved:
            self.send_record(*record, status=200)
        self.server.stop()


if __name__ == "__main__":
    unittest.main(buffer=True)  # The end of a server's log is shown only if its test fails.
