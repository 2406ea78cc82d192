#!/usr/bin/env python3
"""Checks that the server stops working on a curve once its reader has hung up."""
import resource, socket, time
from client import PORT, START, call, post, running_server, set_up, write_request

ASKED, RETRIES = {"series": ["air"], "budget": 1_000_000}, 20


def cost_of_a_curve(hang_ups):
    """Returns the server's CPU time, which a busy machine changes far less than the clock's."""
    before = resource.getrusage(resource.RUSAGE_CHILDREN).ru_utime

    # With this little memory, the requests run one at a time.
    with running_server(STET_MEMORY="100M"):
        links = [socket.create_connection(("127.0.0.1", PORT)) for _ in range(hang_ups)]
        for link in links:
            link.sendall(b"".join(write_request("ann", "POST", "/curves", ASKED)))
        time.sleep(0.1)
        for link in links:
            link.close()
        assert call("ann", "POST", "/curves", ASKED)[0] == 200
    return resource.getrusage(resource.RUSAGE_CHILDREN).ru_utime - before


with running_server():
    set_up("air")
    post("air", [(START + i * 1_000, i * i % 4_001) for i in range(200_000)])

alone, after_retries = cost_of_a_curve(0), cost_of_a_curve(RETRIES)
assert after_retries < alone * RETRIES / 3, f"{after_retries:.1f} s of CPU, against {alone:.1f} s alone"
