#!/usr/bin/env python3
"""Plays two years of weekly rounds with a large class against the built server.

Thirty students write the longest lists at the same time, and the teacher joins some of their
words. The standings and a new list's notes are then compared with figures that are worked out here,
and the heaviest calls are timed.
"""
import http.client
import json
import os
import random
import re
import subprocess
import tempfile
import time
import uuid
from collections import defaultdict
from concurrent.futures import ThreadPoolExecutor

STUDENTS, ROUNDS, WORDS = 30, 80, 30
ENDINGS = ["ari", "ena", "otza", "ura", "ean", "ina", "ortu", "ela"]
STEMS = [a + b + c for a in "bgkmst" for b in "aeiou" for c in "lnrstz"]
WORN_OUT = "gari"  # This is on every list.
PASSWORD = "a-long-password"
PORT = int(os.environ["PORT"])


class Person:
    cookie = ""

    def call(self, export, **arguments):
        connection = http.client.HTTPConnection("127.0.0.1", PORT, timeout=60)
        headers = {
            "Content-Type": "application/json",
            "Idempotency-Key": str(uuid.uuid4()),
            "Origin": f"http://127.0.0.1:{PORT}",
            "Cookie": self.cookie,
        }
        connection.request("POST", f"/_calls/{export}", json.dumps(arguments), headers)
        reply = connection.getresponse()
        body = reply.read()
        connection.close()
        assert reply.status < 300, f"{export}: {reply.status} {body}"
        self.cookie = reply.getheader("Set-Cookie", self.cookie).split(";")[0]
        return json.loads(body or "null")


def wait_for(what, find):
    deadline = time.monotonic() + 60
    while not (found := find()):
        assert time.monotonic() < deadline, f"gave up waiting for {what}"
        time.sleep(0.05)
    return found


def is_up():
    try:
        http.client.HTTPConnection("127.0.0.1", PORT).connect()
        return True
    except OSError:
        return False


def sign_up(name, log):
    student, email = Person(), f"{name}@example.com"
    details = {"name": name, "email": email, "password": PASSWORD}
    student.call("account/join", **details)
    mail = re.escape(email) + r".*?mail: +(\w{4}-\w{4}-\w{4})"
    code = wait_for("a mail", lambda: re.search(mail, open(log).read(), re.DOTALL))[1]
    student.call("account/join", **details, code=code)
    return student


def some_words(ending, chance):
    return [stem + ending for stem in chance.sample(STEMS, WORDS - 1)]


def play_round(teacher, class_id, students, ending, chance, users):
    """Returns the round's id, and the points that each student should have earned in it.

    Adds to `users` the students who have now used each spelling.
    """
    form = {"ending": ending, "theme": "Anything", "word_limit": WORDS}
    round_id = teacher.call("rounds/start", class_id=class_id, form=form)
    lists = {name: [WORN_OUT] + some_words(ending, chance) for name in students}

    def write(name):
        students[name].call("lists/add", round_id=round_id, words=" ".join(lists[name]).title())

    with ThreadPoolExecutor(8) as pool:
        list(pool.map(write, students))

    teacher.call("rounds/close", id=round_id)
    words = [line["word"] for line in teacher.call("rulings/sheet", round_id=round_id)]
    chance.shuffle(words)
    joined, mains = words[:20], words[20:25] + ["typed" + ending]
    main_of = {word: word for word in words} | {word: chance.choice(mains) for word in joined}
    verdicts = {main: chance.choice(["accepted"] * 4 + ["off_theme"]) for main in main_of.values()}
    rulings = [{"word": word, "verdict": verdict} for word, verdict in verdicts.items()]
    joins = [{"word": word, "main": main_of[word]} for word in joined]
    teacher.call("rulings/save", round_id=round_id, rulings=rulings, joins=joins)

    found = {name: {main_of[word] for word in own} for name, own in lists.items()}
    for word, main in main_of.items():
        users[word] |= {name for name, own in found.items() if main in own}

    missed_by = {word: sum(word not in other for other in found.values()) for word in verdicts}
    return round_id, {
        name: sum(missed_by[word] for word in own if verdicts[word] == "accepted")
        for name, own in found.items()
    }


def play_notes(teacher, class_id, students, chance, users):
    """A student fills a list at once, and gets it back with its notes."""
    form = {"ending": "ari", "theme": "Anything", "word_limit": WORDS}
    round_id = teacher.call("rounds/start", class_id=class_id, form=form)
    student, words = students["student00"], [WORN_OUT] + some_words("ari", chance)
    began = time.monotonic()
    timed(student, "lists/add", round_id=round_id, words=" ".join(words))
    own = timed(student, "lists/mine", round_id=round_id)
    assert time.monotonic() - began < 1
    assert own[0]["classmate_count"] == 29
    assert [(line["word"], line["classmate_count"]) for line in own] == [
        (word, len(users[word] - {"student00"})) for word in words
    ]


def play_largest_save(teacher, class_id, students):
    """Nobody shares a word, each is as long as can be, and each is joined to one that's typed."""
    form = {"ending": "ari", "theme": "Anything", "word_limit": WORDS}
    round_id = teacher.call("rounds/start", class_id=class_id, form=form)
    for student, own in zip(students.values(), STEMS):
        words = " ".join("ñ" * 31 + own + stem + "ari" for stem in STEMS[:WORDS])
        student.call("lists/add", round_id=round_id, words=words)

    teacher.call("rounds/close", id=round_id)
    words = [line["word"] for line in timed(teacher, "rulings/sheet", round_id=round_id)]
    joins = [{"word": word, "main": "h" + word[1:]} for word in words]
    rulings = [{"word": join["main"], "verdict": "accepted"} for join in joins]
    timed(teacher, "rulings/save", round_id=round_id, rulings=rulings, joins=joins)
    assert len(timed(teacher, "rulings/sheet", round_id=round_id)) == 2 * STUDENTS * WORDS
    outcome = timed(teacher, "results/of_round", round_id=round_id)
    assert sorted(line["joined"] for line in outcome["words"]) == sorted([word] for word in words)
    assert {row["points"] for row in outcome["standings"]} == {WORDS * (STUDENTS - 1)}


def timed(person, export, **arguments):
    began = time.monotonic()
    result = person.call(export, **arguments)
    print(f"{export}: {(time.monotonic() - began) * 1000:.0f} ms")
    return result


def play(log):
    wait_for("the server", is_up)
    teacher = Person()
    teacher.call("account/sign_in", email="admin@example.com", password=PASSWORD)
    class_id = teacher.call("classes/create", name="Big class")
    code = teacher.call("classes/get", id=class_id)["code"]
    students = {f"student{n:02}": sign_up(f"student{n:02}", log) for n in range(STUDENTS)}
    for student in students.values():
        student.call("students/join", code=code)

    chance, totals, users = random.Random(1), dict.fromkeys(students, 0), defaultdict(set)
    for number in range(ROUNDS):
        ending = ENDINGS[number % len(ENDINGS)]
        round_id, points = play_round(teacher, class_id, students, ending, chance, users)
        totals = {name: totals[name] + points[name] for name in students}

    student = students["student00"]
    standings = timed(student, "results/of_class", class_id=class_id)
    assert {row["name"]: row["points"] for row in standings} == totals
    assert timed(student, "books/mine")["round_count"] == ROUNDS
    assert len(timed(student, "lists/mine", round_id=round_id)) == WORDS
    assert len(timed(student, "results/of_round", round_id=round_id)["standings"]) == STUDENTS
    assert len(timed(student, "rounds/in_class", class_id=class_id)) == ROUNDS
    play_notes(teacher, class_id, students, chance, users)
    play_largest_save(teacher, class_id, students)


with tempfile.TemporaryDirectory() as folder:
    settings = {
        "DATA": f"{folder}/data",
        "SMTP": "log",
        "ADMIN_EMAIL": "admin@example.com",
        "ADMIN_PASSWORD": PASSWORD,
    }
    with open(f"{folder}/log", "w") as output:
        server = subprocess.Popen(
            [os.environ["PROGRAM"]], env=os.environ | settings, stdout=output, stderr=output
        )
    try:
        play(f"{folder}/log")
    finally:
        server.terminate()
        server.wait()
