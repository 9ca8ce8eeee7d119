#!/usr/bin/env python3
"""Plays two years of weekly rounds with a large class against the built server.

Thirty students write the longest lists at the same time. The standings are then compared with
scores that are worked out here, and the heaviest queries are timed.
"""
import http.client
import json
import os
import random
import re
import subprocess
import tempfile
import time
import uuid
from concurrent.futures import ThreadPoolExecutor

STUDENTS, ROUNDS, WORDS = 30, 80, 30
ENDINGS = ["ari", "ena", "otza", "ura", "ean", "ina", "ortu", "ela"]
STEMS = [a + b + c for a in "bgkmst" for b in "aeiou" for c in "lnrstz"]
PASSWORD = "a-long-password"
PORT = int(os.environ["PORT"])


class Person:
    cookie = ""

    def call(self, export, **arguments):
        connection = http.client.HTTPConnection("127.0.0.1", PORT, timeout=60)
        headers = {
            "Content-Type": "application/json",
            "Idempotency-Key": str(uuid.uuid4()),
            "Origin": f"http://127.0.0.1:{PORT}",
            "Cookie": self.cookie,
        }
        connection.request("POST", f"/_calls/{export}", json.dumps(arguments), headers)
        reply = connection.getresponse()
        body = reply.read()
        connection.close()
        assert reply.status < 300, f"{export}: {reply.status} {body}"
        self.cookie = reply.getheader("Set-Cookie", self.cookie).split(";")[0]
        return json.loads(body or "null")


def wait_for(what, find):
    deadline = time.monotonic() + 60
    while not (found := find()):
        assert time.monotonic() < deadline, f"gave up waiting for {what}"
        time.sleep(0.05)
    return found


def is_up():
    try:
        http.client.HTTPConnection("127.0.0.1", PORT).connect()
        return True
    except OSError:
        return False


def sign_up(name, log):
    student, email = Person(), f"{name}@example.com"
    details = {"name": name, "email": email, "password": PASSWORD}
    student.call("account/join", **details)
    mail = re.escape(email) + r".*?mail: +(\w{4}-\w{4}-\w{4})"
    code = wait_for("a mail", lambda: re.search(mail, open(log).read(), re.DOTALL))[1]
    student.call("account/join", **details, code=code)
    return student


def play_round(teacher, class_id, students, ending, chance):
    """Returns the round's id, and the points that each student should have earned in it."""
    form = {"ending": ending, "theme": "Anything", "word_limit": WORDS}
    round_id = teacher.call("rounds/start", class_id=class_id, form=form)
    lists = {name: [stem + ending for stem in chance.sample(STEMS, WORDS)] for name in students}

    def write(name):
        students[name].call("lists/add", round_id=round_id, words=" ".join(lists[name]).title())

    with ThreadPoolExecutor(8) as pool:
        list(pool.map(write, students))

    teacher.call("rounds/close", id=round_id)
    words = [line["word"] for line in teacher.call("rulings/sheet", round_id=round_id)]
    verdicts = {word: chance.choice(["accepted"] * 4 + ["off_theme"]) for word in words}
    rulings = [{"word": word, "verdict": verdict} for word, verdict in verdicts.items()]
    teacher.call("rulings/save", round_id=round_id, rulings=rulings)

    missed_by = {word: sum(word not in other for other in lists.values()) for word in words}
    return round_id, {
        name: sum(missed_by[word] for word in own if verdicts[word] == "accepted")
        for name, own in lists.items()
    }


def timed(person, export, **arguments):
    began = time.monotonic()
    result = person.call(export, **arguments)
    print(f"{export}: {(time.monotonic() - began) * 1000:.0f} ms")
    return result


def play(log):
    wait_for("the server", is_up)
    teacher = Person()
    teacher.call("account/sign_in", email="admin@example.com", password=PASSWORD)
    class_id = teacher.call("classes/create", name="Big class")
    code = teacher.call("classes/get", id=class_id)["code"]
    students = {f"student{n:02}": sign_up(f"student{n:02}", log) for n in range(STUDENTS)}
    for student in students.values():
        student.call("students/join", code=code)

    chance, totals = random.Random(1), dict.fromkeys(students, 0)
    for number in range(ROUNDS):
        ending = ENDINGS[number % len(ENDINGS)]
        round_id, points = play_round(teacher, class_id, students, ending, chance)
        totals = {name: totals[name] + points[name] for name in students}

    student = students["student00"]
    standings = timed(student, "results/of_class", class_id=class_id)
    assert {row["name"]: row["points"] for row in standings} == totals
    assert timed(student, "books/mine")["round_count"] == ROUNDS
    assert len(timed(student, "lists/mine", round_id=round_id)) == WORDS
    assert len(timed(student, "results/of_round", round_id=round_id)["standings"]) == STUDENTS
    assert len(timed(student, "rounds/in_class", class_id=class_id)) == ROUNDS


with tempfile.TemporaryDirectory() as folder:
    settings = {
        "DATA": f"{folder}/data",
        "SMTP": "log",
        "ADMIN_EMAIL": "admin@example.com",
        "ADMIN_PASSWORD": PASSWORD,
    }
    with open(f"{folder}/log", "w") as output:
        server = subprocess.Popen(
            [os.environ["PROGRAM"]], env=os.environ | settings, stdout=output, stderr=output
        )
    try:
        play(f"{folder}/log")
    finally:
        server.terminate()
        server.wait()
