"""Runs the built server for the scripts in this folder, with its mail printed to a log."""
import contextlib, datetime, http.client, json, os, pathlib, socket, subprocess, tempfile, time

PROGRAM = os.environ.get("PROGRAM", pathlib.Path(__file__).parent.parent / "tmp/main")
ADMIN = {"email": "admin@example.com", "password": "only-for-this-script"}


class Manager:
    def __init__(self, port):
        self.connection = http.client.HTTPConnection("127.0.0.1", port, timeout=60)
        self.headers = {"content-type": "application/json", "origin": f"http://127.0.0.1:{port}"}
        self.slowest = (0, "")
        self.call("account/sign_in", **ADMIN)

    def call(self, export, **arguments):
        began = time.monotonic()
        self.connection.request("POST", f"/_calls/{export}", json.dumps(arguments), self.headers)
        reply = self.connection.getresponse()
        body = reply.read()
        assert reply.status < 300, (export, reply.status, body)
        self.slowest = max(self.slowest, (time.monotonic() - began, export))
        if cookies := reply.headers.get_all("set-cookie"):
            self.headers["cookie"] = "; ".join(cookie.split(";")[0] for cookie in cookies)
        return json.loads(body) if body else None


def day(days_ahead):
    return str(datetime.date.today() + datetime.timedelta(days_ahead))


def wait_until_listening(port):
    for _ in range(100):
        try:
            return socket.create_connection(("127.0.0.1", port)).close()
        except ConnectionRefusedError:
            time.sleep(0.1)


@contextlib.contextmanager
def server():
    """Gives the port and the log of a server that starts empty."""
    with tempfile.TemporaryDirectory() as folder:
        with socket.create_server(("127.0.0.1", 0)) as probe:
            port = probe.getsockname()[1]
        log = pathlib.Path(folder, "log")
        settings = {"DATA": f"{folder}/data", "PORT": str(port), "SMTP": "log",
                    "ADMIN_EMAIL": ADMIN["email"], "ADMIN_PASSWORD": ADMIN["password"]}
        process = subprocess.Popen([PROGRAM], env=os.environ | settings, stdout=log.open("w"),
                                   stderr=subprocess.STDOUT)
        try:
            wait_until_listening(port)
            yield port, log
        finally:
            process.terminate()
            process.wait()
