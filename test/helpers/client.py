"""Runs the built server that PROGRAM names, and calls it. A run is known by its path, as in /runs/ID."""
import contextlib, decimal, json, os, subprocess, time, urllib.error, urllib.request


@contextlib.contextmanager
def serving(ends_in_crash=False):
    """Unless it ends in a crash, the server has to stop cleanly when it's asked to."""
    settings = {**os.environ, "ADMIN_NAME": "admin", "ADMIN_PASSWORD": "admin's long password"}
    server = subprocess.Popen([os.environ["PROGRAM"]], env=settings, stdout=subprocess.PIPE)
    try:
        assert server.stdout.readline(), "the server didn't start"
        yield server
        if not ends_in_crash:
            server.terminate()
            assert server.wait(60) == 0
    finally:
        server.kill()
        server.wait()


def send(token, method, path, body=None):
    headers = {"Authorization": f"Bearer {token}"} if token else {}
    if isinstance(body, dict):
        body, headers["Content-Type"] = json.dumps(body), "application/json"
    elif body is not None:
        headers["Content-Type"] = "text/csv"
    request = urllib.request.Request(os.environ["URL"] + path, body and body.encode(), headers, method=method)
    began = time.monotonic()
    with urllib.request.build_opener(urllib.request.ProxyHandler({})).open(request, timeout=600) as reply:
        text = reply.read().decode()
    print(f"{time.monotonic() - began:5.1f} s  {method} {path}", flush=True)
    return text


def parse(text):
    return json.loads(text, parse_float=decimal.Decimal)


def call(*args):
    return parse(send(*args) or "null")


def refusal(*args):
    """Returns the reply's status and error code, or None if the request wasn't refused."""
    try:
        send(*args)
    except urllib.error.HTTPError as error:
        return error.code, parse(error.read())["error"]


def log_in(name):
    return call(None, "POST", "/login", {"name": name, "password": f"{name}'s long password"})["token"]


def hire(name, duty):
    call(log_in("admin"), "POST", "/members", {"name": name, "password": f"{name}'s long password", "duty": duty})
    return log_in(name)


def hire_each_duty():
    return hire("ann", "author"), hire("rita", "reviewer"), hire("sam", "sender")


def draft(ann, brief, file=None):
    run = "/runs/" + call(ann, "POST", "/runs", brief)["id"]
    if file is not None:
        call(ann, "PUT", f"{run}/recipients", file)
    return run


def prepare_and_release(ann, rita, run):
    return call(rita, "POST", f"{run}/release", {"revision": call(ann, "POST", f"{run}/prepare")["revision"]})


def outbox(sam, run):
    return [parse(line) for line in send(sam, "GET", f"{run}/outbox").split("\n")[:-1]]
