"""Starts the built server and calls it, for the scripts in this folder."""
import contextlib, json, os, secrets, subprocess, time, urllib.error, urllib.request

PORT = int(os.environ["PORT"])  # A second copy of the server has the next.
ADMIN = secrets.token_hex(16)
opener = urllib.request.build_opener(urllib.request.ProxyHandler({}))


def url(copy):
    return f"http://127.0.0.1:{PORT + copy}"


def ask(token, method, path, body=None, copy=0):
    data = None if body is None else json.dumps(body, separators=(",", ":")).encode()
    headers = {"authorization": f"Bearer {token}", "content-type": "application/json"}
    began = time.monotonic()
    try:
        reply = opener.open(urllib.request.Request(url(copy) + path, data, headers, method=method), timeout=300)
    except urllib.error.HTTPError as refusal:
        reply = refusal
    text = reply.read()
    took = time.monotonic() - began
    if took > 0.25:
        print(f"{method} {path[:40]}: {took:.2f} s, {len(text)} bytes")
    return reply.status, text


def send(token, method, path, body=None, status=200):
    got, text = ask(token, method, path, body)
    assert got == status, (method, path, got, text[:300])
    return json.loads(text) if text else None


def wait_until_up(copy):
    for _ in range(600):
        try:
            return opener.open(url(copy) + "/healthz", timeout=5)
        except OSError:
            time.sleep(0.1)
    raise SystemExit("the server didn't start")


@contextlib.contextmanager
def serving(copy=0):
    server = subprocess.Popen([os.environ["PROGRAM"]], env={**os.environ, "ADMIN_TOKEN": ADMIN, "PORT": str(PORT + copy)})
    try:
        wait_until_up(copy)
        yield
    finally:
        server.terminate()
        server.wait()


def sign_up(**account):
    id = send(ADMIN, "POST", "/accounts", {"name": "someone", **account}, 201)["id"]
    return send(ADMIN, "POST", f"/accounts/{id}/token", None, 201)["token"]


def longest(name):
    return name.ljust(64, "_")


def step(after, do, **fields):
    return {"after": after, "do": do, **fields}


class Mission:
    def __init__(self):
        send(ADMIN, "POST", "/teams", {"name": "optics"}, 201)
        self.engineer = sign_up(role="engineer", team="optics")
        self.planner, self.director = sign_up(role="planner"), sign_up(role="director")
        self.camera = longest("camera")
        send(ADMIN, "POST", "/equipment", {"name": self.camera}, 201)

    def routine(self, name, steps, status=201):
        send(self.engineer, "POST", "/routines", {"name": longest(name), "steps": steps}, status)
        return longest(name)

    def delete(self, name, status=204):
        return send(self.engineer, "DELETE", f"/routines/{longest(name)}", status=status)

    def plan(self, day, routines, **lists):
        """Drafts a plan, and returns its id."""
        calls = [{"at": at, "routine": name} for at, name in routines]
        return send(self.planner, "POST", "/plans", {"day": day, "calls": calls, **lists}, 201)["id"]

    def nest(self, name, leaves):
        """Returns a routine that calls each of these in turn, 32 levels down."""
        inner = self.routine(f"{name}-0", [step(0, "call", routine=leaf) for leaf in leaves])
        for level in range(1, 31):
            inner = self.routine(f"{name}-{level}", [step(0, "call", routine=inner)])
        return inner

    def reports(self, plan):
        return [send(self.director, "GET", f"/plans/{plan}/{name}") for name in ["timeline", "check", "aborts"]]

    def approve(self, plan, check, status):
        send(self.director, "POST", f"/plans/{plan}/approve", {"fingerprint": check["fingerprint"]}, status)

    def seen(self, plan, fingerprint=None):
        fingerprint = fingerprint or send(self.director, "GET", f"/plans/{plan}/check")["fingerprint"]
        return {"id": plan, "fingerprint": fingerprint}

    def decide(self, status, **body):
        return send(self.director, "POST", "/approvals", body, status)
