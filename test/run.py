#!/usr/bin/env python3
"""Runs the built worker, $PROGRAM, against real services on $PORT: in real time, and under load."""
import collections
import http.server
import json
import os
import pathlib
import signal
import subprocess
import threading
import time

seen = []  # (service, value) for each request that has arrived


class Services(http.server.BaseHTTPRequestHandler):
    """Judges a name by how it begins. The service is the first part of the path."""

    protocol_version = "HTTP/1.1"
    disable_nagle_algorithm = True

    def do_GET(self):
        _, service, _, value = self.path.split("/")
        seen.append((service, value))
        if value.startswith("drop"):
            self.close_connection = True
            return
        if value.startswith("evil-slow"):
            time.sleep(4)
        body = json.dumps({"verdict": "malicious" if value.startswith("evil") else "harmless"}).encode()
        self.send_response(200)
        self.send_header("Content-Length", str(len(body)))
        self.end_headers()
        self.wfile.write(body)

    def log_message(self, *_):
        pass


def service(name, trust, calls, reserved=0):
    return {
        "name": name,
        "url": f"http://127.0.0.1:{os.environ['PORT']}/{name}",
        "trust": trust,
        "quota": {"calls": calls, "per_seconds": 3600, "reserved_for_urgent": reserved},
    }


def start(name, services, stdin=subprocess.PIPE):
    """Starts a worker with its own setup and state, which are kept for the next one of that name."""
    seen.clear()
    setup = pathlib.Path(name, "setup")
    setup.mkdir(parents=True, exist_ok=True)
    (setup / "config.json").write_text(json.dumps({"internal": ["corp.test"], "services": services}))
    command = [os.environ["PROGRAM"], "--setup", setup, "--state", f"{name}/state"]
    return subprocess.Popen(command, stdin=stdin, stdout=subprocess.PIPE, text=True)


def case(id, text, seconds=60, **more):
    return json.dumps({"id": id, "deadline_seconds": seconds, "text": text, **more}) + "\n"


def send(worker, line):
    worker.stdin.write(line)
    worker.stdin.flush()


def hear(worker):
    message = json.loads(worker.stdout.readline())
    return message["type"], message["case"], message["verdict"]


def finish(worker, lines):
    output, _ = worker.communicate("".join(lines), timeout=100)
    assert worker.returncode == 0, worker.returncode
    return [json.loads(line) for line in output.splitlines()]


def test_deadline_and_supplement():
    worker = start("late", [service("alpha", 100, 10)])
    send(worker, case("slow", "evil-slow.test", seconds=2) + case("quick", "good.test"))
    assert hear(worker) == ("report", "quick", "harmless")
    assert hear(worker) == ("report", "slow", "unknown")
    assert hear(worker) == ("supplement", "slow", "malicious")
    worker.send_signal(signal.SIGTERM)
    assert worker.wait(10) == -signal.SIGTERM


def test_every_request_is_counted():
    # The first call leaves an idle connection, on which a client might repeat a dropped request.
    alpha = service("alpha", 100, 3)
    worker = start("counted", [alpha])
    send(worker, case("first", "good.test"))
    assert hear(worker) == ("report", "first", "harmless")
    send(worker, case("second", "drop.test", seconds=5))
    assert hear(worker) == ("report", "second", "unknown")
    assert [value for _, value in seen] == ["good.test", "drop.test", "drop.test"], seen
    worker.kill()
    worker.wait()

    [report] = finish(start("counted", [alpha]), [case("third", "other.test", seconds=0.5)])
    assert report["indicators"][0]["evidence"][0]["why"] == "quota_exhausted" and not seen, report


def test_flood():
    count = 20_000
    lines = [
        case(f"{n}", f"evil.test evil-{n % 100}.test host-{n}.test pc-{n}.corp.test", seconds=10)
        for n in range(count)
    ]
    lines.append(case("urgent", "evil-urgent.test", priority="urgent"))
    lines.append(case("huge", " ".join(f"secret-{n}.test" for n in range(50_000)), confidential=True))
    messages = finish(start("flood", [service("alpha", 200, 300, 50), service("beta", 50, 200)]), lines)

    reports = [message for message in messages if message["type"] == "report"]
    assert sorted(report["case"] for report in reports) == sorted(json.loads(line)["id"] for line in lines)
    verdicts = {message["case"]: message["verdict"] for message in messages}
    assert verdicts["urgent"] == "malicious" and verdicts["huge"] == "unknown"
    assert all(verdicts[f"{n}"] == "malicious" for n in range(count))

    assert len(seen) == len(set(seen)), "a lookup wasn't shared"
    assert not any("corp" in value or "secret" in value for _, value in seen)
    routine_calls = collections.Counter(name for name, value in seen if value != "evil-urgent.test")
    assert routine_calls["alpha"] <= 250 and routine_calls["beta"] <= 200, routine_calls


def test_many_follow_ups():
    count = 20_000
    lines = [
        case(f"{n}", f"common.test evil-{n}.test pc-{n}.corp.test", seconds=0.1, follow_seconds=86400)
        for n in range(count)
    ]
    assert len(finish(start("follow", [service("alpha", 100, 0)]), lines)) == count

    # They all wait, since every call is reserved, and new cases are still reported on time.
    alpha = service("alpha", 100, 50)
    alpha["quota"]["reserved_for_new"] = 50
    worker = start("follow", [alpha])
    send(worker, case("first", ""))
    assert hear(worker) == ("report", "first", "unknown")
    for n in range(20):
        began = time.monotonic()
        send(worker, case("new", f"good-{n}.test", seconds=2, follow_seconds=60))
        assert hear(worker) == ("report", "new", "harmless") and time.monotonic() - began < 2
        assert hear(worker) == ("summary", "new", "harmless")

    # A kill straight after a summary could get it repeated.
    send(worker, case("last", ""))
    assert hear(worker) == ("report", "last", "unknown")
    worker.kill()
    worker.wait()
    assert len(seen) == 20, len(seen)

    # A run with no input spends what's spare, beginning with the name that they all share.
    alpha["quota"]["calls"] = 20 + 50 + 301
    messages = finish(start("follow", [alpha]), [])
    assert len(seen) == len(set(seen)) == 301 and ("alpha", "common.test") in seen
    assert collections.Counter(message["type"] for message in messages) == {"supplement": count + 300, "summary": 300}

    left = {f"{n}" for n in range(count)} - {message["case"] for message in messages if "ended" in message}
    messages = finish(start("follow", [alpha]), [json.dumps({"unfollow": id}) + "\n" for id in left])
    assert [(message["case"], message["ended"]) for message in messages] == [(id, "stopped") for id in left]
    assert finish(start("follow", [alpha]), []) == [] and not seen


def test_restart_with_input_waiting():
    lines = [case(f"{n}", "nothing here") for n in range(20_000)]
    lines.append(case("mark", "", confidential_names=["merger.test"]))
    lines.append(case("urgent", "evil.test", seconds=5, priority="urgent"))
    pathlib.Path("waiting.jsonl").write_text("".join(lines))
    for name in ["file", "pipe"]:
        followed = case("old", "merger.test other.test", seconds=0.1, follow_seconds=86400)
        finish(start(name, [service("alpha", 100, 0)]), [followed])
        with open("waiting.jsonl") as file:
            worker = start(name, [service("alpha", 100, 1)], file if name == "file" else subprocess.PIPE)
            finish(worker, [] if name == "file" else lines)
        assert seen == [("alpha", "evil.test")], (name, seen)


def test_restart_while_busy():
    """The first case takes far more than 0.1 s to read, and the mark comes meanwhile."""
    followed = case("old", "merger.test", seconds=0.1, follow_seconds=86400)
    finish(start("busy", [service("alpha", 100, 0)]), [followed])
    long = case("long", "nothing here " * 1_000_000)
    mark = case("mark", "", confidential_names=["merger.test"])
    finish(start("busy", [service("alpha", 100, 1)]), [long, long, mark])
    assert not seen, seen


def test_many_parents():
    count = 20_000
    lines = [
        case(f"{n}", f"x{n}.evil.test pc-{n}.deal.merger.test", seconds=0.1, follow_seconds=86400, parents=True)
        for n in range(count)
    ]
    lines.append(case("huge", " ".join(f"a.{n}.test {n}.a.test" for n in range(count)), seconds=0.1, parents=True))
    reports = finish(start("parents", [service("alpha", 100, 0)]), lines)
    assert collections.Counter(len(report["indicators"]) for report in reports) == {4: count, 3 * count + 1: 1}

    # One parent's answer reaches them all. The other is wanted as much, but is now cut from a secret.
    finish(start("parents", [service("alpha", 100, 0)]), [case("mark", "", confidential_names=["deal.merger.test"])])
    messages = finish(start("parents", [service("alpha", 100, 10)]), [])
    assert len(seen) == 10 and all(value.endswith("evil.test") for _, value in seen), seen
    assert {message["case"] for message in messages if message["verdict"] == "malicious"} == {f"{n}" for n in range(count)}


def test_huge_private_url():
    tail = "".join(f"secret-{n}.test/,;|'to=https://inner.test&by=" for n in range(200_000))
    text = f"before.test,https://wiki.corp.test/{tail} after.test"
    finish(start("private", [service("alpha", 100, 10)]), [case("link", text)])
    assert sorted(value for _, value in seen) == ["after.test", "before.test", "inner.test"], seen


def test_huge_mail_and_password():
    mail = "".join(f"host=3Dpc-{n}.co=\r\nrp=2Etest " for n in range(50_000))
    accents = "a=\n" + "\u0301\u0323" * 500_000
    login = "https://ann.lee:" + "pass.word;@" * 200_000 + "@good.test.\u6076.cn/"
    worker = start("mail", [service("alpha", 100, 10)])
    [report] = finish(worker, [case("mail", f"{mail} {accents} {login}")])
    assert seen == [("alpha", "good.test")], seen
    assert report["unread_link"] and len(report["indicators"]) == 50_001


server = http.server.ThreadingHTTPServer(("127.0.0.1", int(os.environ["PORT"])), Services)
threading.Thread(target=server.serve_forever, daemon=True).start()
test_deadline_and_supplement()
test_every_request_is_counted()
test_flood()
test_many_follow_ups()
test_restart_with_input_waiting()
test_restart_while_busy()
test_many_parents()
test_huge_private_url()
test_huge_mail_and_password()
