"""Starts the built server and talks to it, for the scripts that try it from outside."""
import contextlib
import hashlib
import http.client
import itertools
import json
import os
import pathlib
import shutil
import subprocess
import time
import urllib.parse

PASSWORD = "a long password"

request_times = []  # in seconds, for `timed`


def sha256(text):
    return hashlib.sha256(text.encode()).hexdigest()


def widest_name(number):
    """It has 100 characters of four bytes each."""
    return chr(0x20000) * 99 + chr(0x20000 + number)


def use_saved_data(folder):
    """Has the server start on a copy of a folder in test/, which an earlier build saved."""
    os.environ["DATA"] = "data"
    shutil.copytree(pathlib.Path(__file__).parent.parent / folder, "data")


@contextlib.contextmanager
def running(admin="root"):
    """Runs the server, and then kills it, so that only what it had saved is left."""
    env = dict(os.environ, ADMIN_NAME=admin, ADMIN_PASSWORD=PASSWORD)
    with open("server.log", "a") as log:
        server = subprocess.Popen([env["PROGRAM"]], env=env, stdout=subprocess.PIPE, stderr=log)
    try:
        assert server.stdout.readline(), "the server didn't start"
        yield server
    except Exception:
        with open("server.log") as log:
            print("".join(log.readlines()[-10:]))
        raise
    finally:
        server.kill()
        server.wait()


@contextlib.contextmanager
def timed(step):
    """Prints how long a step took, and the longest that one of its requests did."""
    start, earlier = time.monotonic(), len(request_times)
    yield
    total, longest = time.monotonic() - start, max(request_times[earlier:])
    print(f"{total:6.2f} s, at most {longest:5.2f} s a request:", step, flush=True)


class Client:
    def __init__(self, name, route="/join"):
        self.name = name
        self.headers = {"Content-Type": "application/json"}
        token = self.call("POST", route, {"name": name, "password": PASSWORD})["token"]
        self.headers["Authorization"] = f"Bearer {token}"

    def call(self, method, path, body=None, status=None, escapes=True, timeout=120):
        """Returns the reply's JSON. It has to have `status`, or else be a success. A body of bytes
        is sent as it is, and any other as JSON, which with `escapes` is in ASCII."""
        if body is not None and not isinstance(body, bytes):
            body = json.dumps(body, separators=(",", ":"), ensure_ascii=escapes).encode()
        start = time.monotonic()
        connection = http.client.HTTPConnection("127.0.0.1", int(os.environ["PORT"]), timeout=timeout)
        with contextlib.closing(connection):
            connection.request(method, path, body, self.headers)
            reply = connection.getresponse()
            text = reply.read()
        request_times.append(time.monotonic() - start)
        is_expected = reply.status == status if status else reply.status < 300
        assert is_expected, f"{method} {path}: {reply.status} {text[:300]}"
        return json.loads(text) if text else None

    def all_pages(self, path, field, limit=1000, stop_after=None, **filters):
        """Returns a list's entries, or just the first `stop_after` of them."""
        items, query = [], {"limit": limit, **filters}
        while True:
            page = self.call("GET", f"{path}?{urllib.parse.urlencode(query)}")
            items += page[field]
            if not page.get("next") or (stop_after and len(items) >= stop_after):
                return items[:stop_after]
            query["from"] = page["next"]

    def audit_paths(self):
        """The path of each of their audits, by its name."""
        audits = self.all_pages("/audits", "audits")
        return {audit["name"]: f"/audits/{audit['id']}" for audit in audits}


def log_in(*names):
    return [Client(name, "/login") for name in names]


class Team:
    """An official, two observers and two boards, whose names begin with `prefix`."""

    def __init__(self, prefix=""):
        self.official = Client(f"{prefix}ann")
        Client("root", "/login").call("PUT", f"/officials/{self.official.name}")
        self.observers = [Client(f"{prefix}olga"), Client(f"{prefix}omar")]
        self.boards = [Client(f"{prefix}board1"), Client(f"{prefix}board2")]
        self.piece_numbers = itertools.count()

    def start_audit(self, terms):
        """Returns the audit's path."""
        path = "/audits/" + self.official.call("POST", "/audits", terms)["id"]
        for role, people in [("observer", self.observers), ("board", self.boards)]:
            for person in people:
                self.official.call("POST", f"{path}/people", {"name": person.name, "role": role})
        return path

    def new_pieces(self):
        return [f"piece {next(self.piece_numbers)}" for _ in self.observers]

    def make_seed(self, path, pieces):
        self.seal_and_lock(path, pieces)
        self.reveal(path, pieces)

    def seal_and_lock(self, path, pieces):
        for observer, piece in zip(self.observers, pieces):
            observer.call("PUT", f"{path}/seal", {"seal": sha256(piece)})
        self.official.call("POST", f"{path}/lock")

    def reveal(self, path, pieces):
        for observer, piece in zip(self.observers, pieces):
            observer.call("POST", f"{path}/reveal", {"piece": piece})

    def load_box(self, path, records):
        """Sends the records in parts that each fit in a request."""
        per_part = (30 << 20) // max(len(json.dumps(marks)) for marks in records)
        for at in range(0, len(records), per_part):
            part = {"ballots": records[at : at + per_part]}
            self.official.call("PUT", f"{path}?from={at + 1}", part)

    def read_box(self, path):
        return self.official.all_pages(path, "ballots")
