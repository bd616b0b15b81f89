"""Starts the built server for the scripts beside this file, and calls its exports."""
import http.client
import json
import os
import pathlib
import subprocess
import tempfile
import time
import uuid

PORT = int(os.environ["PORT"])
PASSWORD = "a-long-password"


class Client:
    def __init__(self):
        self.cookie = ""

    def call(self, export, **arguments):
        connection = http.client.HTTPConnection("127.0.0.1", PORT, timeout=60)
        headers = {
            "Content-Type": "application/json",
            "Cookie": self.cookie,
            "Idempotency-Key": str(uuid.uuid4()),
            "Origin": f"http://127.0.0.1:{PORT}",
        }
        connection.request("POST", f"/_calls/{export}", json.dumps(arguments), headers)
        reply = connection.getresponse()
        body = reply.read()
        connection.close()
        assert reply.status == 200, (export, reply.status, body)
        self.cookie = (reply.getheader("Set-Cookie") or self.cookie).split(";")[0]
        return json.loads(body)


def signed_in(email):
    client = Client()
    client.call("account/sign_in", email=email, password=PASSWORD)
    return client


def wait_for(what, find):
    for _ in range(1200):
        if found := find():
            return found
        time.sleep(0.05)
    raise TimeoutError(what)


def run_server(check, fill_data=lambda folder: None):
    with tempfile.TemporaryDirectory() as folder, open(f"{folder}/log", "w") as log:
        fill_data(f"{folder}/data")
        settings = {
            "DATA": f"{folder}/data",
            "ADMIN_EMAIL": "secretary@example.com",
            "ADMIN_PASSWORD": PASSWORD,
            "SMTP": "log",
        }
        server = subprocess.Popen([os.environ["PROGRAM"]], env=os.environ | settings, stdout=log, stderr=log)
        read_log = pathlib.Path(log.name).read_text
        try:
            wait_for("the server", lambda: "ready" in read_log())
            check(read_log)
        finally:
            server.terminate()
            server.wait()
