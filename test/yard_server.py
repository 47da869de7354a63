"""Runs the built server for the scripts here, and calls it as a page would."""
import json, os, re, subprocess, time, urllib.request, uuid

URL, PASSWORD = os.environ["URL"], "a-long-password-for-the-yard"
MAX_SECONDS = 8  # The server gives up on a change at 10.


class Client:
    def __init__(self):
        self.opener = urllib.request.build_opener(
            urllib.request.ProxyHandler({}), urllib.request.HTTPCookieProcessor())

    def call(self, export, **arguments):
        headers = {"Content-Type": "application/json", "Idempotency-Key": str(uuid.uuid4())}
        request = urllib.request.Request(
            f"{URL}/_calls/{export}", json.dumps(arguments).encode(), {**headers, "Origin": URL})
        return json.load(self.opener.open(request, timeout=20))

    def timed(self, export, limit=MAX_SECONDS, **arguments):
        start = time.monotonic()
        result = self.call(export, **arguments)
        seconds = time.monotonic() - start
        print(f"  {export}: {seconds * 1000:.0f} ms")
        assert seconds < limit, f"{export} took too long"
        return result


def logged(pattern):
    for _ in range(300):
        with open("server.log") as log:
            if found := re.search(pattern, log.read(), re.MULTILINE):
                return found
        time.sleep(0.1)
    raise TimeoutError(f"the server never logged {pattern}")


def joined(name):
    buyer, account = Client(), {"name": name, "email": f"{name}@example.com", "password": PASSWORD}
    buyer.call("account/join", **account, code=None)
    code = logged(rf'to "{name}@example.com".*\n(?:.*\n)*?.*mail: +(\w+-\w+-\w+)$')[1]
    buyer.call("account/join", **account, code=code)
    return buyer


def unpack(name):
    """Makes an archive that's beside this file the server's data."""
    os.mkdir("data", 0o700)
    archive = os.path.join(os.path.dirname(__file__), name)
    subprocess.run(["tar", "--no-same-owner", "-xzf", archive], check=True)


def serve(play):
    """Starts the server, calls `play` with its admin, and stops it."""
    settings = {"ADMIN_EMAIL": "admin@example.com", "ADMIN_PASSWORD": PASSWORD, "SMTP": "log"}
    with open("server.log", "w") as log:
        server = subprocess.Popen(
            [os.environ["PROGRAM"]], env={**os.environ, **settings}, stdout=log, stderr=log)
    try:
        logged("^ready ")
        staff = Client()
        staff.call("account/sign_in", email="admin@example.com", password=PASSWORD)
        play(staff)
    finally:
        server.terminate()
        server.wait()
