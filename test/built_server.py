"""Starts a built server, and calls it as the page would. The scripts here and in slow/ share this."""
import contextlib
import json
import os
import re
import subprocess
import tempfile
import time
import urllib.error
import urllib.request
import uuid

PASSWORD = "a-long-password"


def wait_for(what, find):
    deadline = time.monotonic() + 60
    while time.monotonic() < deadline:
        if found := find():
            return found
        time.sleep(0.05)
    raise SystemExit(f"gave up waiting for {what}")


class Refused(Exception):
    pass


class Server:
    def __init__(self, url, log):
        self.url, self.log = url, log

    def is_up(self):
        try:
            return urllib.request.urlopen(f"{self.url}/healthz", timeout=5).status == 200
        except OSError:
            return False

    def mailed(self, pattern, send):
        """Calls `send`, and returns the part of its mail that the pattern's group matches."""
        start = os.path.getsize(self.log)
        send()
        return wait_for("a mail", lambda: re.search(pattern, open(self.log, "rb").read()[start:]))[1].decode()

    def joined(self, name):
        person = Person(self, name)
        details = dict(name=name, email=person.address, password=PASSWORD)
        code = self.mailed(rb"\b(\w{4}-\w{4}-\w{4})\b", lambda: person.call("account/join", **details))
        person.call("account/join", code=code, **details)
        return person

    def invited(self, name):
        admin, person = Person(self, "admin").signed_in(), Person(self, name)
        details = dict(name=name, email=person.address, role="member")
        code = self.mailed(rb"/reset#([\w.-]+)", lambda: admin.call("people/invite", **details))
        person.call("reset/set_password", code=code, password=PASSWORD)
        return person.signed_in()

    def member(self, name):
        """Joins, or is invited if open joining is off."""
        try:
            return self.joined(name)
        except Refused as refusal:
            if "You need an invitation" not in str(refusal):
                raise
            return self.invited(name)


@contextlib.contextmanager
def serving(program, port):
    with tempfile.TemporaryDirectory() as folder:
        server = Server(f"http://127.0.0.1:{port}", f"{folder}/log")
        settings = dict(os.environ, PORT=str(port), DATA=f"{folder}/data", SMTP="log")
        settings.update(ADMIN_EMAIL="admin@example.com", ADMIN_PASSWORD=PASSWORD)
        process = subprocess.Popen([program], env=settings, stdout=open(server.log, "w"), stderr=subprocess.STDOUT)
        try:
            wait_for("the server", server.is_up)
            yield server
        finally:
            process.terminate()
            process.wait()


class Person:
    def __init__(self, server, name):
        self.url, self.address, self.cookie = server.url, f"{name}@example.com", ""

    def signed_in(self):
        self.call("account/sign_in", email=self.address, password=PASSWORD)
        return self

    def call(self, export, **arguments):
        headers = {"Content-Type": "application/json", "Origin": self.url, "Idempotency-Key": str(uuid.uuid4())}
        if self.cookie:
            headers["Cookie"] = self.cookie
        body = json.dumps(arguments, ensure_ascii=False).encode()
        request = urllib.request.Request(f"{self.url}/_calls/{export}", body, headers)
        try:
            reply = urllib.request.urlopen(request, timeout=60)
        except urllib.error.HTTPError as refusal:
            raise Refused(f"{export} got {refusal.code}: {refusal.read().decode()}")
        self.cookie = reply.headers.get("Set-Cookie", self.cookie).split(";")[0]
        return json.load(reply)


def first_readings(texts):
    return [dict(paragraph_id=n + 1, wording=dict(text=text), verdict_count=0) for n, text in enumerate(texts)]
