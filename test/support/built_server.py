"""Starts the built server for a script, and calls it as a browser would."""
import contextlib
import http.cookiejar
import json
import os
import re
import subprocess
import time
import urllib.error
import urllib.request
import uuid

URL = os.environ["URL"]
EMAIL, PASSWORD = "pia@example.com", "a-long-test-password"

cookies = http.cookiejar.CookieJar()
browser = urllib.request.build_opener(
    urllib.request.ProxyHandler({}), urllib.request.HTTPCookieProcessor(cookies)
)


def fetch(path, body=None, headers={}):
    """Returns the reply, even if it's a refusal."""
    usual = {"Content-Type": "application/json", "Idempotency-Key": uuid.uuid4().hex, "Origin": URL}
    request = urllib.request.Request(URL + path, body, headers if body is None else usual | headers)
    try:
        return browser.open(request, timeout=30)
    except urllib.error.HTTPError as refusal:
        return refusal


def call(export, status=200, **arguments):
    reply = fetch(f"/_calls/{export}", json.dumps(arguments).encode())
    body = reply.read()
    assert reply.status == status, (export, reply.status, body)
    return json.loads(body)


def sign_in(email=EMAIL):
    call("account/sign_in", email=email, password=PASSWORD)


def join(name, email, log_path):
    """Creates an account with the code from the server's log, and signs in to it."""
    account = {"name": name, "email": email, "password": PASSWORD}
    call("account/join", **account)
    for _ in range(300):
        mail = re.search(rf'to "{email}".*?mail: +(\S+)\n', log_path.read_text(), re.DOTALL)
        if mail:
            return call("account/join", code=mail[1], **account)
        time.sleep(0.1)
    raise SystemExit("No code was mailed.")


def wait_until_up():
    for _ in range(300):
        with contextlib.suppress(OSError):
            return browser.open(f"{URL}/healthz", timeout=5)
        time.sleep(0.1)
    raise SystemExit("The server didn't start.")


@contextlib.contextmanager
def server(data, log=None):
    """Its mail is only logged. `log` is a file for that, in place of standard error."""
    settings = {"DATA": data, "ADMIN_EMAIL": EMAIL, "ADMIN_PASSWORD": PASSWORD}
    settings |= {"SMTP": "log", "MAIL_FROM": "app@example.com", "SITE_URL": URL}
    process = subprocess.Popen([os.environ["PROGRAM"]], env=os.environ | settings, stderr=log)
    try:
        wait_until_up()
        yield
    finally:
        process.kill()
        process.wait()
