"""What the scripts share: it starts the built server, and calls it over a real socket."""
import contextlib, json, os, re, socket, subprocess, time

PORT = int(os.environ["PORT"])
START, MAX_GAP = 1_798_761_600_000, 5_000
ASKS_FIRST = "expect: 100-continue"  # The client waits for "100 Continue" before it sends its body.


def token(name):
    return f"{name}-0123456789abcdef"


@contextlib.contextmanager
def running_server(**more_settings):
    """Starts the server, and kills it at the end of the block. Its data stays for the next one."""
    settings = {
        "MANAGER_TOKENS": f"boss:{token('boss')}",
        "USER_TOKENS": ",".join(f"{name}:{token(name)}" for name in ("mast", "ann", "bo", "cy")),
        "STET_BEHIND_PROXY": "https",  # This gives replies their longest headers.
        **more_settings,
    }
    server = subprocess.Popen([os.environ["PROGRAM"]], env=os.environ | settings, stdout=subprocess.PIPE)
    try:
        assert server.stdout.readline().startswith(b"ready")
        yield server
    finally:
        server.kill()
        server.wait()


def write_request(user, method, path, body, headers=(), version="1.1"):
    """Returns its head and its body."""
    data = json.dumps(body).encode()
    lines = [
        f"{method} {path} HTTP/{version}",
        "host: localhost",
        "x-forwarded-for: 192.0.2.1",
        f"authorization: Bearer {token(user)}",
        "content-type: application/json",
        f"content-length: {len(data)}",
        *headers,
    ]
    return "\r\n".join(lines).encode() + b"\r\n\r\n", data


def call(user, method, path, body, headers=("connection: close",), version="1.1"):
    """Returns the status, the JSON, and the size of all that the server sent."""
    request_head, data = write_request(user, method, path, body, headers, version)
    with socket.create_connection(("127.0.0.1", PORT), timeout=300) as link:
        incoming = link.makefile("rb")
        link.sendall(request_head)
        go_ahead = read_head(incoming) if ASKS_FIRST in headers else b""
        link.sendall(data)
        head = read_head(incoming)
        reply = incoming.read(int(re.search(rb"content-length: (\d+)", head)[1]))
    return int(head[9:12]), json.loads(reply), len(go_ahead + head + reply)


def read_head(incoming):
    head = b""
    while not head.endswith(b"\r\n\r\n"):
        line = incoming.readline()
        assert line, "the server hung up"
        head += line
    return head


def put_series(name, priority=1, max_gap_ms=MAX_GAP, unit="C"):
    setup = {"unit": unit, "instrument": "mast", "max_gap_ms": max_gap_ms, "priority": priority}
    return call("boss", "PUT", f"/series/{name}", setup)


def set_up(name, priority=1, max_gap_ms=MAX_GAP):
    assert put_series(name, priority, max_gap_ms)[0] == 201


def post(name, readings):
    for at in range(0, len(readings), 10_000):
        batch = [{"at": t, "value": v / 10**6} for t, v in readings[at : at + 10_000]]
        status, reply, _ = call("mast", "POST", f"/series/{name}/readings", {"readings": batch})
        assert (status, reply) == (200, {"added": len(batch)}), reply


class Chain:
    """One reader's first request for these series, and then their follow-ups."""

    def __init__(self, reader, names):
        self.reader, self.path, self.first_fields = reader, "/curves", {"series": names}
        self.seconds = []  # how long each reply took

    def ask(self, asked):
        """Returns the next reply's parts, and its size, which has to be within the budget."""
        began = time.monotonic()
        status, reply, size = call(self.reader, "POST", self.path, self.first_fields | asked)
        self.seconds.append(time.monotonic() - began)
        assert status == 200 and reply["cursor"] and size <= asked["budget"], (len(self.seconds), size, reply)
        self.path, self.first_fields = f"/curves/{reply['cursor']}", {}
        return reply["series"], size
