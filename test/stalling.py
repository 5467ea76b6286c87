"""Takes every connection of the running broker with a buyer who then reads nothing."""
import itertools
import select
import socket

from harness import Client


def take_every_connection(subscriptions_of, last_number=0):
    """Connects buyers until the broker is full, and returns them.

    `subscriptions_of(i)` lists buyer i's requests, whose topics have all reached `last_number`.
    """
    buyers = []
    for i in itertools.count():
        buyer, (first, *others) = Client(), subscriptions_of(i)
        reply = buyer.ask(first)
        if reply == "ERR busy":
            return buyers
        assert reply == f"OK 1 {last_number}", reply
        assert buyer.ask_all(others)[-1] == f"OK {1 + len(others)} {last_number}"
        buyers.append(buyer)


class Stalled:
    """Has buyer i send the text `requests_of(i)`, and read nothing from a small buffer."""

    def __init__(self, buyers, requests_of):
        self.buyers, self.hangups = buyers, select.poll()
        for i, buyer in enumerate(buyers):
            buyer.socket.setsockopt(socket.SOL_SOCKET, socket.SO_RCVBUF, 4096)
            buyer.socket.sendall(requests_of(i).encode())
            self.hangups.register(buyer.socket, select.POLLHUP)

    def check_still_connected(self, wait_ms):
        cut_off = self.hangups.poll(wait_ms)
        assert not cut_off, f"{len(cut_off)} of {len(self.buyers)} buyers were cut off"
