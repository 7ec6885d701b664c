"""What the scripts share: starting the built server, and calling it as its page would."""
import http.client
import json
import os
import re
import subprocess
import time
import uuid

PASSWORD = "a-long-password"
PORT = int(os.environ["PORT"])


class Person:
    cookie = ""

    def send(self, export, **arguments):
        connection = http.client.HTTPConnection("127.0.0.1", PORT, timeout=60)
        headers = {
            "Content-Type": "application/json",
            "Idempotency-Key": uuid.uuid4().hex,
            "Cookie": self.cookie,
        }
        connection.request("POST", f"/_calls/{export}", json.dumps(arguments), headers)
        reply = connection.getresponse()
        self.cookie = reply.getheader("Set-Cookie", self.cookie).split(";")[0]
        return reply.status, reply.read()

    def call(self, export, **arguments):
        status, body = self.send(export, **arguments)
        assert status < 300, (export, status, body)
        return json.loads(body or "null")


def wait_for(what, find):
    deadline = time.monotonic() + 60
    while not (found := find()):
        assert time.monotonic() < deadline, f"gave up waiting for {what}"
        time.sleep(0.01)
    return found


def is_serving():
    try:
        connection = http.client.HTTPConnection("127.0.0.1", PORT, timeout=5)
        connection.request("GET", "/healthz")
        return connection.getresponse().status == 200
    except OSError:
        return False


def start_server():
    settings = dict(DATA="data", SMTP="log", ADMIN_EMAIL="ida@example.com", ADMIN_PASSWORD=PASSWORD)
    log = open("server.log", "a")
    return subprocess.Popen([os.environ["PROGRAM"]], env=os.environ | settings, stdout=log, stderr=log)


def join(number):
    student, email = Person(), f"student{number}@example.com"
    details = dict(name=f"Student {number}", email=email, password=PASSWORD)
    student.call("account/join", code=None, **details)
    mail = re.compile(re.escape(email) + r'": "Your code to join".*?mail: +(\S+)\n', re.S)
    code = wait_for("a code", lambda: mail.search(open("server.log").read()))[1]
    student.call("account/join", code=code, **details)
    return student


def signed_in(name):
    person = Person()
    person.call("account/sign_in", email=f"{name}@example.com", password=PASSWORD)
    return person


def margin_change(instructor, problem, margin):
    saved = instructor.call("manage/editing", id=problem)["saved"]["details"]
    return dict(id=problem, change=dict(was=saved, now=saved | dict(margin=margin)))


def is_full(response):
    status, body = response
    return status == 400 and json.loads(body)["message"] == "This thread is full."
