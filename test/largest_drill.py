#!/usr/bin/env python3
"""Has a class take the largest drill that's allowed, all at once, on the built server."""
import fcntl
import itertools
import json
import os
import re
import subprocess
import time
import urllib.error
import urllib.request
from concurrent.futures import ThreadPoolExecutor

FACTS, BULLETINS, TRAINEES, RULED_TRAINEES = 8, 30, 10, 1
URL = os.environ["URL"]
PASSWORD = "a long test password"


class Client:
    def __init__(self):
        self.opener = urllib.request.build_opener(
            urllib.request.ProxyHandler({}), urllib.request.HTTPCookieProcessor()
        )

    def call(self, route, **arguments):
        headers = {"Content-Type": "application/json", "Origin": URL}
        request = urllib.request.Request(f"{URL}/_calls/{route}", json.dumps(arguments).encode(), headers)
        try:
            return json.load(self.opener.open(request, timeout=30))
        except urllib.error.HTTPError as refusal:
            raise SystemExit(f"{route}: {refusal.code} {refusal.read().decode()}")


def wait_for_log(pattern):
    for _ in range(600):
        with open("server.log") as log:
            if found := re.search(pattern, log.read(), re.DOTALL):
                return found
        time.sleep(0.05)
    raise SystemExit(f"the server never logged {pattern}")


def value(number):
    return f"{number} ".ljust(80, "é")


def publish_drill(editor, labels, givens, sameness="same"):
    """There's a bulletin for each of `givens`, which gives it for every fact. Every question gets one answer."""
    details = {"title": "Largest", "briefing": "é" * 600, "feedback": "after_each_summary"}
    drill = editor.call("drills/create", details=details)
    facts = [editor.call("writing/add_fact", id=drill, label=label) for label in labels]
    for given in givens:
        content = {
            "wire": {"source": "é" * 60, "time": None, "body": "é " * 750},
            "statements": [{"fact_id": fact, "given": given} for fact in facts],
        }
        editor.call("writing/add_bulletin", id=drill, content=content)
    while True:
        manuscript = editor.call("manuscripts/one", id=drill)
        questions = [each for each in manuscript["questions"] if each.get("sameness") is None]
        if not questions:
            break
        for question in questions:
            editor.call("writing/choose", id=drill, seen=question, sameness=sameness)
    editor.call("drills/set_status", seen=manuscript["version"], status="open")
    return drill


def timed_results(editor, drill):
    started = time.monotonic()
    results = editor.call("results/of_drill", id=drill)
    seconds = time.monotonic() - started
    print(f"The results took {seconds:.2f} s.")
    return results, seconds


def join(name):
    trainee = Client()
    account = {"name": name, "email": f"{name}@example.com", "password": PASSWORD}
    trainee.call("account/join", **account, code=None)
    code = wait_for_log(rf"{name}@example.com.*?mail:   ([\w-]+)\n")[1]
    trainee.call("account/join", **account, code=code)
    return trainee


def take_drill(trainee, drill, answers_to, before_opening=None):
    """`answers_to` is called once each bulletin is open, with its number, and gives its summary."""
    for number in range(1, BULLETINS + 1):
        if before_opening:
            before_opening()
        trainee.call("desk/open_bulletin", id=drill, number=number)
        trainee.call("desk/save_summary", id=drill, number=number, answers=answers_to(number))


def all_at_once(work, items):
    with ThreadPoolExecutor(len(items)) as pool:
        list(pool.map(work, items))


def run_class(editor):
    """Every bulletin corrects every fact, and every text is as long as it may be."""
    labels = [{"name": f"Fact {n} ".ljust(40, "x"), "unit": "u" * 15} for n in range(FACTS)]
    givens = [
        {"value": value(number), "alternatives": ";".join(f"{number}x{n}" for n in range(60))[:200]}
        for number in range(1, BULLETINS + 1)
    ]
    drill = publish_drill(editor, labels, givens)
    trainees = [join(f"trainee{n}") for n in range(TRAINEES)]

    def stay_a_bulletin_behind(trainee):
        def answers_to(number):
            assert len(trainee.call("desk/my_sitting", id=drill)["rounds"]) == number
            return [value(number - 1)] * FACTS

        take_drill(trainee, drill, answers_to)

    all_at_once(stay_a_bulletin_behind, trainees)

    results, _ = timed_results(editor, drill)
    corrections = FACTS * (BULLETINS - 1)
    tally = {"current": 0, "outdated": corrections, "missing": 0, "never_reported": FACTS}
    assert [trainee["tally"] for trainee in results["trainees"]] == [tally] * TRAINEES
    lingering = [[each["lingering"]["bulletins"] for each in row["oversights"]] for row in results["corrections"]]
    assert lingering == [[1] * TRAINEES] * corrections


def run_prank(editor):
    """A trainee fills each field with its own name, and then every word that a bulletin has used."""
    names = [f"{kind} toll" for kind in "Dead Hurt Lost Fire Road Rail Home Farm".split()]
    figures = [n % 5 + 1 for n in range(BULLETINS)]
    givens = [{"value": f"{n}", "alternatives": f"about {n}; some {n}; only {n}; just {n}"} for n in figures]
    drill = publish_drill(editor, [{"name": name, "unit": ""} for name in names], givens)
    answers = [name.replace(" ", "") * 11 + " 1 2 3 4 5 about some only just" for name in names]
    take_drill(join("prankster"), drill, lambda _: answers)

    results, seconds = timed_results(editor, drill)
    assert results["trainees"][0]["tally"]["never_reported"] == FACTS * BULLETINS
    assert results["trainees"][0]["early"] == 0
    assert seconds < 4, "one trainee's answers have stalled the results"


def run_rewordings(editor):
    """Every bulletin corrects every fact to the same long list, in another of six orders."""
    orders = [" / ".join(order) for order in itertools.permutations(letter * 24 for letter in "éöü")]
    givens = [{"value": orders[n % len(orders)], "alternatives": ""} for n in range(BULLETINS)]
    drill = publish_drill(editor, [{"name": f"Fact {n}", "unit": ""} for n in range(FACTS)], givens, "different")
    take_drill(join("unmoved"), drill, lambda _: [orders[0]] * FACTS)

    results, _ = timed_results(editor, drill)
    current = FACTS * BULLETINS // len(orders)
    tally = {"current": current, "outdated": FACTS * BULLETINS - current, "missing": 0, "never_reported": 0}
    assert results["trainees"][0]["tally"] == tally
    assert len(results["corrections"]) == FACTS * (BULLETINS - 1)


def run_rulings(editor):
    """Every answer is a wording of its own, as long as it may be, and the editor rules on one trainee's."""
    givens = [{"value": value(number), "alternatives": ""} for number in range(1, BULLETINS + 1)]
    drill = publish_drill(editor, [{"name": f"Fact {n}", "unit": ""} for n in range(FACTS)], givens)
    trainees = [join(f"talker{n}") for n in range(TRAINEES)]

    def talk(who):
        take_drill(trainees[who], drill, lambda number: [f"{who} said {number} ".ljust(120, "é")] * FACTS)

    all_at_once(talk, range(TRAINEES))

    assert timed_results(editor, drill)[0]["needing_ruling"] == FACTS * BULLETINS * TRAINEES
    for listed in editor.call("wordings/of_drill", id=drill):
        assert len(listed["offers"]) == BULLETINS and len(listed["wordings"]) == BULLETINS * TRAINEES
        for wording in listed["wordings"]:
            who, _, number, _ = wording["text"].split()
            if int(who) < RULED_TRAINEES:
                editor.call("rulings/rule", id=drill, seen=wording["subject"], sense={"means": value(number)})

    results, _ = timed_results(editor, drill)
    assert results["needing_ruling"] == FACTS * BULLETINS * (TRAINEES - RULED_TRAINEES)
    assert sum(each["tally"]["current"] for each in results["trainees"]) == FACTS * BULLETINS * RULED_TRAINEES
    for round in trainees[0].call("desk/my_sitting", id=drill)["rounds"]:
        assert [mark["read_as"] for mark in round["marks"]] == [{"means": value(round["number"])}] * FACTS

    copied = editor.call("wordings/of_drill", id=editor.call("drills/duplicate", id=drill))
    assert [len(listed["wordings"]) for listed in copied] == [BULLETINS * RULED_TRAINEES] * FACTS


def run_foresight(editor):
    """Every answer is the last bulletin's value, so each is tried against all the bulletins after it."""
    givens = [
        {"value": value(number), "alternatives": ";".join(f"{number}x{n}" for n in range(60))[:200]}
        for number in range(1, BULLETINS + 1)
    ]
    drill = publish_drill(editor, [{"name": f"Fact {n}", "unit": ""} for n in range(FACTS)], givens)
    trainees = [join(f"seer{n}") for n in range(TRAINEES)]

    def early_until(sitting):
        return {number for round in sitting["rounds"] for number in round["early_until"]}

    def foresee(trainee):
        def check_nothing_is_early():
            assert early_until(trainee.call("desk/my_sitting", id=drill)) <= {None}

        take_drill(trainee, drill, lambda _: [value(BULLETINS)] * FACTS, before_opening=check_nothing_is_early)

    all_at_once(foresee, trainees)

    results, _ = timed_results(editor, drill)
    assert [trainee["early"] for trainee in results["trainees"]] == [FACTS * (BULLETINS - 1)] * TRAINEES
    replay = editor.call("results/of_trainee", id=drill, trainee_id=results["trainees"][0]["id"])["sitting"]
    for sitting in [replay, trainees[0].call("desk/my_sitting", id=drill)]:
        expected = [[BULLETINS] * FACTS] * (BULLETINS - 1) + [[None] * FACTS]
        assert [round["early_until"] for round in sitting["rounds"]] == expected


# play.sh takes the same lock, and says why.
fcntl.flock(os.open(os.path.dirname(os.path.abspath(__file__)), os.O_RDONLY), fcntl.LOCK_EX)

settings = {**os.environ, "ADMIN_EMAIL": "editor@example.com", "ADMIN_PASSWORD": PASSWORD, "SMTP": "log"}
with open("server.log", "w") as output:
    server = subprocess.Popen([os.environ["PROGRAM"]], env=settings, stdout=output, stderr=output)
    try:
        wait_for_log("listening")
        admin = Client()
        admin.call("account/sign_in", email="editor@example.com", password=PASSWORD)
        run_class(admin)
        run_prank(admin)
        run_rewordings(admin)
        run_rulings(admin)
        run_foresight(admin)
    finally:
        server.terminate()
        server.wait()
