# Starts the built server and calls it, for the scripts beside this file. PROGRAM is the server's path,
# and PORT is a free port.
import http.client
import json
import os
import socket
import subprocess
import time

PORT = int(os.environ["PORT"])
MAX_BODY = 2_000_000
ADMIN = {"name": "admin", "password": "the admin's password"}


class Server:
    """Runs the server for the length of a `with` block."""

    def __enter__(self):
        self.start()
        return self

    def __exit__(self, *_):
        self.kill()

    def start(self):
        settings = {"ADMIN_NAME": ADMIN["name"], "ADMIN_PASSWORD": ADMIN["password"]}
        self.process = subprocess.Popen([os.environ["PROGRAM"]], env={**os.environ, **settings})
        while self.process.poll() is None:
            try:
                socket.create_connection(("127.0.0.1", PORT)).close()
                return
            except ConnectionRefusedError:
                time.sleep(0.05)
        raise AssertionError("the server didn't start")

    def kill(self):
        self.process.kill()
        self.process.wait()

    def stop(self):
        """Asks it to stop, and fails unless it does so cleanly."""
        self.process.terminate()
        assert self.process.wait(30) == 0


def call(token, method, path, body=None, status=None):
    """Returns the response's JSON, and fails unless it has that status, or with none, is a success."""
    headers = {"Content-Type": "application/json"}
    if token:
        headers["Authorization"] = f"Bearer {token}"
    connection = http.client.HTTPConnection("127.0.0.1", PORT, timeout=120)
    connection.request(method, path, None if body is None else json.dumps(body), headers)
    response = connection.getresponse()
    text = response.read()
    connection.close()
    is_expected = response.status == status if status else response.status < 300
    assert is_expected, (method, path, response.status, text[:300])
    return json.loads(text) if text else None


def timed(token, method, path, body=None, status=None, within=None):
    began = time.time()
    reply = call(token, method, path, body, status)
    seconds = time.time() - began
    print(f"{seconds:6.2f} s  {method} {path}", flush=True)
    assert within is None or seconds <= within, f"{method} {path} took over {within} s"
    return reply


def upload(token, path, field, rows):
    """Sends the rows in bodies that are as large as allowed."""
    batch, size = [], 100
    for row in rows:
        length = len(json.dumps(row)) + 2
        if size + length > MAX_BODY:
            call(token, "POST", path, {field: batch})
            batch, size = [], 100
        batch.append(row)
        size += length
    call(token, "POST", path, {field: batch})


def log_in_admin():
    return call(None, "POST", "/login", ADMIN)["token"]


def hire(admin, name, job):
    member = call(None, "POST", "/join", {"name": name, "password": f"{name}'s long password"})
    call(admin, "PUT", f"/staff/{member['id']}", job)
    return member["token"]
