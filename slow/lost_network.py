#!/usr/bin/env python3
# Has clients of the built server lose their network, over real sockets and in real time. It needs
# Linux, and takes two minutes.
#
#     stet build && slow/lost_network.py tmp/main
import ctypes
import socket
import struct
import subprocess
import sys
import time
from concurrent.futures import ThreadPoolExecutor

SO_ATTACH_FILTER, SO_DETACH_FILTER = 26, 27


class Client:
    def __init__(self, port):
        self.socket = socket.create_connection(("127.0.0.1", port))

    # Returns all that had arrived by the time that `wanted` did, or None if that takes too long.
    def hear(self, wanted, seconds):
        seen, deadline = "", time.monotonic() + seconds
        while wanted not in seen:
            self.socket.settimeout(max(deadline - time.monotonic(), 0.001))
            try:
                more = self.socket.recv(1 << 16)
            except socket.timeout:
                return None
            assert more, f"cut off after: {seen}"
            seen += more.decode()
        return seen

    def ask(self, line, wanted):
        self.socket.sendall(f"{line}\n".encode())
        seen = self.hear(wanted, 10)
        assert seen, f"{line!r} never gave {wanted!r}"
        return seen

    # The socket drops every packet, so the server gets no acknowledgment and no close.
    def lose_network(self):
        time.sleep(0.5)  # What has already arrived is acknowledged by then.
        drop_all = ctypes.create_string_buffer(struct.pack("HBBI", 6, 0, 0, 0))
        program = struct.pack("HL", 1, ctypes.addressof(drop_all))
        self.socket.setsockopt(socket.SOL_SOCKET, SO_ATTACH_FILTER, program)

    def regain_network(self):
        self.socket.setsockopt(socket.SOL_SOCKET, SO_DETACH_FILTER, 0)


def join(port, code, name, wanted=" is here."):
    student = Client(port)
    student.ask(f"join {code} {name}", wanted)
    return student


def serve_class(port, names):
    teacher = Client(port)
    code = teacher.ask("open", " is open.").split("Table ")[1].split()[0]
    students = {name: join(port, code, name) for name in names}
    teacher.ask("split 3\nstart all", "Served teams:")
    return teacher, code, students


def lost_player_gets_back_to_a_full_table(port, has_more_news):
    teacher, code, students = serve_class(port, [f"s{n:02}" for n in range(1, 61)])
    students["s02"].lose_network()
    passed = time.monotonic()
    students["s01"].ask("pass", "s02, your turn")
    while not teacher.hear("s02 has left.", 10):
        assert time.monotonic() - passed < 75, "s02 is still here"
        if has_more_news:
            students["s60"].ask("quit", "Goodbye.")
            students["s60"] = join(port, code, "s60")

    waited = time.monotonic() - passed
    assert 60 <= waited <= 75, f"s02 left after {waited} seconds"
    progress = teacher.ask("class", "Team 20:")
    assert "Team 1: cheese, in the stomach (s02, away), 0 of 15 absorbed\r\n" in progress
    students["s02"] = join(port, code, "s02", "s02, your turn")
    students["s02"].ask("base 3", "! The pH has to stay from 1 to 9.")  # The stomach is at pH 7.
    students["s02"].ask("base 2", "calls for bicarbonate")
    assert "away" not in teacher.ask("who", "The intestine is s60")


def player_stays_if_the_network_is_soon_back(port):
    teacher, _, students = serve_class(port, ["ann", "ben", "cat"])
    students["ben"].lose_network()
    passed = time.monotonic()
    students["ann"].ask("pass", "ben, your turn")
    assert not students["ben"].hear("ben, your turn", 20)
    students["ben"].regain_network()
    assert students["ben"].hear("ben, your turn", 40)
    assert not teacher.hear("has left.", passed + 120 - time.monotonic())
    students["ben"].ask("base 2", "calls for bicarbonate")


def main():
    command = [sys.argv[1], "--listen", "127.0.0.1:0"]
    with subprocess.Popen(command, stdout=subprocess.PIPE, text=True) as server:
        try:
            port = int(server.stdout.readline().split(":")[-1])
            with ThreadPoolExecutor() as pool:
                for case in [
                    pool.submit(lost_player_gets_back_to_a_full_table, port, has_more_news=True),
                    pool.submit(lost_player_gets_back_to_a_full_table, port, has_more_news=False),
                    pool.submit(player_stays_if_the_network_is_soon_back, port),
                ]:
                    case.result()
        finally:
            server.terminate()
    print("passed")


main()
