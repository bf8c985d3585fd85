"""Starts the built server for a script, and calls it. With no #! line, this isn't run by itself."""
import json, os, pathlib, subprocess, time, urllib.error, urllib.request, uuid

ADMIN_TOKEN = "the-admin-token-for-this-script"


def readme_section(title):
    readme = (pathlib.Path(__file__).resolve().parent.parent / "README.md").read_text()
    return readme.split(f"\n## {title}\n")[1].split("\n## ")[0]


def call(method, path, body=None, token=ADMIN_TOKEN, key=None):
    """Returns the reply's status and its JSON."""
    headers = {"authorization": f"Bearer {token}", "content-type": "application/json"}
    if key:
        headers["idempotency-key"] = key
    data = None if body is None else json.dumps(body).encode()
    request = urllib.request.Request(os.environ["URL"] + path, data, headers, method=method)
    try:
        reply = urllib.request.urlopen(request, timeout=60)
    except urllib.error.HTTPError as refusal:
        reply = refusal
    return reply.status, json.loads(reply.read() or "null")


def ok(method, path, body=None):
    status, reply = call(method, path, body)
    assert status < 300, (method, path, status, reply)
    return reply


def scan(operation_id, parts, **more):
    """Shows the tickets of these parts of a bundle, with a new key."""
    sent = {"operation_id": operation_id, "tickets": [part["ticket"] for part in parts], **more}
    return call("POST", "/scans", sent, key=str(uuid.uuid4()))


def withdraw(event):
    return call("POST", f"/scans/{event['id']}/withdrawal")


class Server:
    """Runs during a `with` block, and shows the end of its log if that fails."""

    def start(self):
        with open("server.log", "a") as log:
            settings = {**os.environ, "ADMIN_TOKEN": ADMIN_TOKEN}
            self.process = subprocess.Popen([os.environ["PROGRAM"]], env=settings, stdout=subprocess.DEVNULL, stderr=log)
        for _ in range(1200):
            try:
                return urllib.request.urlopen(os.environ["URL"] + "/healthz").close()
            except OSError:
                time.sleep(0.05)
        self.stop()
        raise SystemExit("the server didn't start:\n" + end_of_log())

    def stop(self):
        self.process.terminate()
        self.process.wait()

    def __enter__(self):
        self.start()
        return self

    def __exit__(self, failure, *_):
        self.stop()
        if failure:
            print(end_of_log())


def end_of_log():
    with open("server.log") as log:
        return "".join(line for line in log if "audit:" not in line)[-4000:]
