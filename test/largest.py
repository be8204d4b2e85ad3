#!/usr/bin/env python3
"""Runs the built server on real sockets: the largest table, many calls at once, and no memory."""
import os
import socket
import subprocess
import tempfile
import time
from concurrent.futures import ThreadPoolExecutor
from contextlib import contextmanager

PORT = int(os.environ["PORT"])


class Client:
    def __init__(self):
        self.socket = socket.create_connection(("127.0.0.1", PORT), timeout=60)
        self.lines = self.socket.makefile()

    def ask(self, line):
        """Returns the reply's headline, even if it's a refusal, and keeps its details."""
        self.socket.sendall(line.encode() + b"\n")
        headline = self.lines.readline()
        self.details = []
        while detail := self.lines.readline().strip():
            self.details.append(detail)
        return headline

    def say(self, line):
        """Returns the words of the reply's headline."""
        headline = self.ask(line)
        assert headline and not headline.startswith("ERR"), (line[:40], headline)
        return headline.replace(":", " ").split()


def table_of(count, outcomes):
    """Only test i shows fault i, by its outcome b. It usually gives a."""
    rows = []
    for i in range(count):
        rows += [f"symptom s{i} 50: S", f"test t{i} 1 isolated: T", "outcome b 0"]
        rows += [f"outcome a {102 - outcomes}"] + [f"outcome o{k} 1" for k in range(outcomes - 2)]
        rows += [f"fault f{i} {10 if i < 8 else 1} surface: F", f"reads t{i} b 100", "fix: X"]
        rows += [f"check t{i} a"]
    return "\n".join(rows) + "\n"


def diagnose(client, fault):
    words = client.say("POWER OFF")
    while words[0] == "TEST":
        words = client.say(f"READ {words[1]} {'b' if words[1] == f't{fault}' else 'a'}")
    assert words[:2] == ["CAUSE", f"f{fault}"], words
    assert client.say(f"REPAIRED f{fault}")[0] == "ISOLATE"
    assert client.say("POWER OFF")[:2] == ["CHECK", f"t{fault}"]
    assert client.say(f"READ t{fault} a")[:2] == ["FIXED", f"f{fault}"]
    client.say("CLOSE")


def largest_call():
    text = table_of(200, 20)
    while len(text) < 128 * 1024 - 1:
        text += "#" * min(4096, 128 * 1024 - 1 - len(text)) + "\n"
    client = Client()
    code = client.say(f"TABLE\n{text}END")[1]
    client.say("TOOLS " + " ".join(f"{i:03x}" for i in range(1022)))
    for i in range(200):
        client.say(f"SYMPTOM s{i}")
    for i in range(8, 200):
        client.say(f"READ t{i} a")
    client = Client()
    assert client.say(f"RESUME {code}")[0] == "ISOLATE"
    diagnose(client, 7)


def largest_check():
    """Each fault holds its check, so here they all share the largest test there can be."""
    names = [f"{'x' * 38}{i:02}" for i in range(20)]
    rows = [f"test t 1 anytime {' '.join(names)}: ".ljust(4096, "T")]
    rows += [f"outcome {name} 5 from {i}" for i, name in enumerate(names)]
    for i in range(200):
        rows += [f"fault f{i} 1 surface: F", f"reads t {names[0]} 100", "fix: X"]
        rows += [f"check t {names[1]}"]
    client = Client()
    client.say("\n".join(["TABLE"] + rows + ["END"]))
    client.say("TOOLS " + " ".join(names))
    assert client.say("READ t 0")[:2] == ["UNSURE", "f0"]


def largest_misfit():
    """All 200 faults stay suspects, and each is compared with an unlisted one on 400 readings."""
    text = table_of(200, 20).replace("b 100", "b 99 o0 1")
    text += "".join(f"shows s{i} 50\n" for i in range(200))  # These are the last fault's.
    client = Client()
    client.say(f"TABLE\n{text}END")
    for i in range(200):
        client.say(f"SYMPTOM s{i}")
        client.say(f"READ t{i} o0")
    client.say("TOOLS")
    started = time.monotonic()
    assert client.say("NEXT")[0] == "NOFIT"
    print(f"the largest misfit took {time.monotonic() - started:.3f} s")

    # Going on from the last fault's repair drops all 200 symptoms.
    client.say("REPAIRED f199")
    assert client.say("READ t199 a")[:2] == ["FIXED", "f199"]
    assert client.say("REOPEN")[0] == "NOFIT"


def largest_trial():
    """The trial covers 200 symptoms and 200 tests, each of which has read bad."""
    client = Client()
    code = client.say(f"TABLE\n{table_of(200, 20)}END")[1]
    for i in range(200):
        client.say(f"READ t{i} b")
    for line in ["TOOLS", "REPAIRED f0", "READ t0 a", "TRIAL"]:
        client.say(line)
    started = time.monotonic()
    words = client.say("POWER OFF")
    for i in range(1, 200):
        assert words[:2] == ["RETEST", f"t{i}"], words
        words = client.say(f"READ t{i} a")
    client = Client()
    assert client.say(f"RESUME {code}")[:2] == ["ENERGIZE", "s0"]
    words = client.say("POWER ON")
    for i in range(200):
        assert words[:2] == ["ASK", f"s{i}"], words
        words = client.say(f"SYMPTOM s{i} no")
    assert words[0] == "WORKING", words
    print(f"the largest trial took {time.monotonic() - started:.1f} s")
    client.say("CLOSE")


def largest_undo():
    """Takes back the longest line, and one that drops 200 symptoms, in a call with 400 readings."""
    text = table_of(200, 20) + "".join(f"shows s{i} 60\n" for i in range(200))
    client = Client()
    code = client.say(f"TABLE\n{text}END")[1]
    for i in range(200):
        client.say(f"SYMPTOM s{i}")
        client.say(f"READ t{i} {'b' if i == 199 else 'a'}")
    tools = "TOOLS " + " ".join(f"{i:03x}" for i in range(1022))
    client.say(tools)
    assert client.say("UNDO")[0] == "TOOLS"
    assert client.details[-1] == f"UNDONE {tools.lower()}"
    for line in [tools, "REPAIRED f199", "READ t199 a"]:
        client.say(line)
    fixed = client.details
    client.say("TRIAL")
    client = Client()
    client.say(f"RESUME {code}")
    started = time.monotonic()
    assert client.say("UNDO")[:2] == ["FIXED", "f199"]
    print(f"the largest undo took {time.monotonic() - started:.3f} s")
    assert len(fixed) > 200 and client.details == fixed + ["UNDONE trial"]
    client.say("CLOSE")


def small_call(number):
    client = Client()
    client.say(f"TABLE\n{table_of(8, 3)}END")
    client.say("TOOLS")
    diagnose(client, number % 8)


def full_server():
    """With no room for another call, one that's open can still be resumed and closed."""
    client = Client()
    code = client.say(f"TABLE\n{table_of(8, 3)}END")[1]
    padded = f"TABLE\n{table_of(8, 3)}" + ("#" * 1023 + "\n") * 120 + "END"
    while (headline := client.ask(padded)).startswith("CALL"):
        pass
    assert headline.startswith("ERR down"), headline
    client = Client()
    assert client.say(f"RESUME {code}")[0] == "TOOLS"
    client.say("CLOSE")


@contextmanager
def running_server(**settings):
    with tempfile.TemporaryDirectory() as folder:
        command = [os.environ["PROGRAM"], "--listen", f"127.0.0.1:{PORT}", "--data", f"{folder}/data"]
        server = subprocess.Popen(command, stdout=subprocess.PIPE, env={**os.environ, **settings})
        try:
            assert server.stdout.readline().startswith(b"listening on")
            yield
            server.terminate()
            assert server.wait(10) == 0
        finally:
            server.kill()


with running_server():
    started = time.monotonic()
    largest_call()
    print(f"the largest call took {time.monotonic() - started:.1f} s")
    largest_check()
    largest_misfit()
    largest_trial()
    largest_undo()
    with ThreadPoolExecutor(50) as pool:
        list(pool.map(small_call, range(200)))

with running_server(STET_MEMORY="64M"):
    full_server()
