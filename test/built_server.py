"""Starts the built server and calls it, for the scripts in this folder."""
import contextlib
import http.cookiejar
import json
import os
import re
import subprocess
import time
import urllib.request
import uuid

PASSWORD = "a-password"
URL = os.environ["URL"]


class Person:
    def __init__(self):
        cookies = urllib.request.HTTPCookieProcessor(http.cookiejar.CookieJar())
        self.opener = urllib.request.build_opener(cookies, urllib.request.ProxyHandler({}))

    def call(self, route, **arguments):
        headers = {"content-type": "application/json", "origin": URL, "idempotency-key": str(uuid.uuid4())}
        request = urllib.request.Request(f"{URL}/_calls/{route}", json.dumps(arguments).encode(), headers)
        return json.load(self.opener.open(request, timeout=60))


def signed_in(email):
    person = Person()
    person.call("account/sign_in", email=email, password=PASSWORD)
    return person


def logged(pattern, count):
    """Waits until the server's log has that many matches, and returns the last."""
    for _ in range(1200):
        with open("log") as log:
            found = re.findall(pattern, log.read())
        if len(found) >= count:
            return found[-1]
        time.sleep(0.05)
    raise TimeoutError(pattern)


@contextlib.contextmanager
def server():
    settings = {"ADMIN_EMAIL": "admin@example.com", "ADMIN_PASSWORD": PASSWORD, "SMTP": "log"}
    with open("log", "w") as log:
        process = subprocess.Popen([os.environ["PROGRAM"]], env=os.environ | settings, stdout=log, stderr=log)
    try:
        logged("ready ", 1)
        yield
    finally:
        process.kill()
        process.wait()
