"""What the scripts in this folder share. It has no #! line, so it isn't run as a test."""
import http.client
import json
import os
import subprocess
import time

PASSWORD = "a long password"


class Server:
    """Runs the built server for a `with` block, and checks that it stops cleanly. `rabbi` is a token."""

    def __enter__(self):
        self.start()
        try:
            self.rabbi = call(None, "POST", "/login", {"name": "rabbi", "password": PASSWORD})["token"]
        except BaseException:
            self.kill()
            raise
        return self

    def __exit__(self, failure, *_):
        try:
            if not failure:
                self.process.terminate()
                assert self.process.wait(30) == 0
        finally:
            self.kill()

    def start(self):
        env = dict(os.environ, RABBI_NAME="rabbi", RABBI_PASSWORD=PASSWORD)
        self.process = subprocess.Popen(
            [env["PROGRAM"]], env=env, stdout=subprocess.PIPE, stderr=open("server.log", "a")
        )
        assert self.process.stdout.readline(), "the server didn't start"

    def kill(self):
        self.process.kill()
        self.process.wait()


def call(token, method, path, body=None, status=200, label=None):
    connection = http.client.HTTPConnection("127.0.0.1", int(os.environ["PORT"]), timeout=60)
    headers = {"content-type": "application/json"}
    if token:
        headers["authorization"] = f"Bearer {token}"
    began = time.monotonic()
    connection.request(method, path, None if body is None else json.dumps(body), headers)
    response = connection.getresponse()
    text = response.read()
    connection.close()
    if label:
        print(f"{(time.monotonic() - began) * 1000:7.0f} ms  {label}")
    expected = status if isinstance(status, tuple) else [status]
    assert response.status in expected, (method, path, response.status, text[:300])
    return json.loads(text) if text else None


def join(rabbi, name):
    code = call(rabbi, "POST", "/invitations", status=201)["code"]
    form = {"name": name, "password": PASSWORD, "invitation": code}
    return call(None, "POST", "/join", form, 201)["token"]


def get_within(seconds, member, path, label):
    began = time.monotonic()
    reply = call(member, "GET", path, label=label)
    assert time.monotonic() - began < seconds, f"{label} took over {seconds} s"
    return reply
