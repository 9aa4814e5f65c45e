# Starts the built server and calls it, for the scripts beside this file. PROGRAM is the server's path,
# and PORT is a free port.
import http.client
import json
import os
import socket
import subprocess
import time

PORT = int(os.environ["PORT"])
MAX_BODY = 2_000_000


def start():
    settings = {"ADMIN_NAME": "admin", "ADMIN_PASSWORD": "the admin's password"}
    server = subprocess.Popen([os.environ["PROGRAM"]], env={**os.environ, **settings})
    while server.poll() is None:
        try:
            socket.create_connection(("127.0.0.1", PORT)).close()
            return server
        except ConnectionRefusedError:
            time.sleep(0.05)
    raise AssertionError("the server didn't start")


def call(token, method, path, body=None, status=None):
    """Returns the response's JSON, and fails unless it has that status, or with none, is a success."""
    headers = {"Content-Type": "application/json"}
    if token:
        headers["Authorization"] = f"Bearer {token}"
    connection = http.client.HTTPConnection("127.0.0.1", PORT, timeout=120)
    connection.request(method, path, None if body is None else json.dumps(body), headers)
    response = connection.getresponse()
    text = response.read()
    connection.close()
    is_expected = response.status == status if status else response.status < 300
    assert is_expected, (method, path, response.status, text[:300])
    return json.loads(text) if text else None


def timed(token, method, path, body=None, status=None, within=None):
    began = time.time()
    reply = call(token, method, path, body, status)
    seconds = time.time() - began
    print(f"{seconds:6.2f} s  {method} {path}", flush=True)
    assert within is None or seconds <= within, f"{method} {path} took over {within} s"
    return reply


def upload(token, path, field, rows):
    """Sends the rows in bodies that are as large as allowed."""
    batch, size = [], 100
    for row in rows:
        length = len(json.dumps(row)) + 2
        if size + length > MAX_BODY:
            call(token, "POST", path, {field: batch})
            batch, size = [], 100
        batch.append(row)
        size += length
    call(token, "POST", path, {field: batch})


def hire(admin, name, job):
    member = call(None, "POST", "/join", {"name": name, "password": f"{name}'s long password"})
    call(admin, "PUT", f"/staff/{member['id']}", job)
    return member["token"]
