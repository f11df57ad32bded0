"""What the scripts share: starting the built server, and calling it as the lab's manager."""
import contextlib
import json
import os
import subprocess
import time
import urllib.request
import uuid

URL = os.environ["URL"]
LOGIN = {"email": "manager@example.com", "password": "a-password"}
headers = {"content-type": "application/json"}


def post(export, arguments):
    unique = {"idempotency-key": str(uuid.uuid4())}
    body = json.dumps(arguments).encode()
    request = urllib.request.Request(f"{URL}/_calls/{export}", body, headers | unique)
    return urllib.request.urlopen(request, timeout=60)


def call(export, **arguments):
    with post(export, arguments) as reply:
        return json.load(reply)


def chosen(depth, turnover=0):
    """Names a sample in a press. The turnover is 0 unless a sample has left that depth, or been moved there."""
    return {"depth": depth, "turnover": turnover}


def viewed(sample, reports=0, ordered_at=None):
    """What a specialist saw of a chosen sample, when they answered."""
    return {"chosen": sample, "report_count": reports, "ordered_at": ordered_at}


def sign_in():
    headers.pop("cookie", None)  # With an earlier session, the reply wouldn't set a new one.
    for _ in range(300):
        try:
            with post("account/sign_in", LOGIN) as reply:
                headers["cookie"] = reply.headers["set-cookie"].split(";")[0]
                return reply.headers["stet-signed-in"]
        except OSError:
            time.sleep(0.1)
    raise SystemExit("the server didn't start")


@contextlib.contextmanager
def running():
    """Gives the manager's id."""
    settings = {"ADMIN_EMAIL": LOGIN["email"], "ADMIN_PASSWORD": LOGIN["password"]}
    with open("server.log", "w") as log:
        server = subprocess.Popen([os.environ["PROGRAM"]], env=os.environ | settings, stderr=log)
        try:
            yield sign_in()
        finally:
            server.terminate()
            server.wait()
