"""What the scripts share: starting the built server, and calling it."""
import contextlib
import http.client
import json
import os
import pathlib
import re
import subprocess
import time
import zipfile

PASSWORD = "a-long-password"
SETTINGS = {"ADMIN_EMAIL": "landlord@example.com", "ADMIN_PASSWORD": PASSWORD, "SMTP": "log"}


class Client:
    def __init__(self):
        self.connection = http.client.HTTPConnection("127.0.0.1", os.environ["PORT"], timeout=30)
        self.headers = {"content-type": "application/json", "connection": "close"}

    def call(self, path, status=200, **arguments):
        self.connection.request("POST", f"/_calls/{path}", json.dumps(arguments), self.headers)
        reply = self.connection.getresponse()
        body = reply.read()
        self.connection.close()
        assert reply.status == status, (path, reply.status, body)
        if cookies := reply.headers.get_all("set-cookie"):
            self.headers["cookie"] = "; ".join(cookie.split(";")[0] for cookie in cookies)
        return json.loads(body)


class Account(Client):
    def __init__(self, name):
        super().__init__()
        self.call("account/sign_in", email=f"{name}@example.com", password=PASSWORD)
        self.id = self.call("account/me")["id"]


def wait_for_log(pattern, count=1):
    for _ in range(600):
        with open("server.log") as log:
            found = re.findall(pattern, log.read())
        if len(found) >= count:
            return found[count - 1]
        time.sleep(0.05)
    raise TimeoutError(pattern)


def starts(standings):
    return {row["name"]: row["start"] for row in standings["players"]}


@contextlib.contextmanager
def running_server(saved_data=None, settings=SETTINGS):
    """Runs the server until the block ends, and then kills it. `saved_data` names a zip in test/."""
    if saved_data:
        with zipfile.ZipFile(pathlib.Path(__file__).with_name(saved_data)) as archive:
            archive.extractall()

    with open("server.log", "w") as log:
        command = [os.environ["PROGRAM"]]
        server = subprocess.Popen(command, env=os.environ | settings, stdout=log, stderr=log)
    try:
        wait_for_log(r"ready \d+")
        yield
    finally:
        server.kill()
        server.wait()
