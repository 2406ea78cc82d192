"""What the scripts share: it starts the built server, and calls it over a real socket."""
import json, os, socket, subprocess

PORT = int(os.environ["PORT"])
START, MAX_GAP = 1_798_761_600_000, 5_000


def token(name):
    return f"{name}-0123456789abcdef"


def start_server():
    settings = {
        "MANAGER_TOKENS": f"boss:{token('boss')}",
        "USER_TOKENS": f"mast:{token('mast')},ann:{token('ann')}",
        "STET_BEHIND_PROXY": "https",  # This gives replies their longest headers.
    }
    server = subprocess.Popen([os.environ["PROGRAM"]], env=os.environ | settings, stdout=subprocess.PIPE)
    assert server.stdout.readline().startswith(b"ready")
    return server


def call(user, method, path, body, asks_first=False):
    """Returns the status, the JSON, and the size of all that the server sent.

    With `asks_first`, it waits for "100 Continue" before it sends the body, as some clients do.
    """
    data = json.dumps(body).encode()
    head = (
        f"{method} {path} HTTP/1.1\r\nhost: localhost\r\nx-forwarded-for: 192.0.2.1\r\n"
        f"authorization: Bearer {token(user)}\r\ncontent-type: application/json\r\n"
        f"connection: close\r\ncontent-length: {len(data)}\r\n"
        + ("expect: 100-continue\r\n\r\n" if asks_first else "\r\n")
    )
    with socket.create_connection(("127.0.0.1", PORT), timeout=300) as link:
        incoming = link.makefile("rb")
        link.sendall(head.encode())
        go_ahead = incoming.readline() + incoming.readline() if asks_first else b""
        link.sendall(data)
        reply = incoming.read()
    return int(reply[9:12]), json.loads(reply.partition(b"\r\n\r\n")[2]), len(go_ahead + reply)


def set_up(name, priority=1):
    setup = {"unit": "C", "instrument": "mast", "max_gap_ms": MAX_GAP, "priority": priority}
    assert call("boss", "PUT", f"/series/{name}", setup)[0] == 201


def post(name, readings):
    for at in range(0, len(readings), 10_000):
        batch = [{"at": t, "value": v / 10**6} for t, v in readings[at : at + 10_000]]
        status, reply, _ = call("mast", "POST", f"/series/{name}/readings", {"readings": batch})
        assert (status, reply) == (200, {"added": len(batch)}), reply
