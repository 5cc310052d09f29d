#!/usr/bin/env python3
"""Fills the built server's book nearly to its limit, and reads a whole year back day by day. Then
it pastes the longest lines that are allowed, posts their letters, and corrects two dates."""
import calendar, collections, datetime, http.cookiejar, json, os, random, subprocess, time, urllib.request, uuid

PROMISES = 1500
LIMIT = 12
LINES = 1000
URL = os.environ["URL"]
opener = urllib.request.build_opener(
    urllib.request.ProxyHandler({}), urllib.request.HTTPCookieProcessor(http.cookiejar.CookieJar())
)
slowest = collections.defaultdict(float)


def call(export, **arguments):
    headers = {"content-type": "application/json", "idempotency-key": str(uuid.uuid4())}
    request = urllib.request.Request(f"{URL}/_calls/{export}", json.dumps(arguments).encode(), headers)
    began = time.monotonic()
    with opener.open(request, timeout=60) as reply:
        result = json.loads(reply.read() or "null")
    slowest[export] = max(slowest[export], time.monotonic() - began)
    return result


def wait_until_up():
    for _ in range(300):
        try:
            return opener.open(f"{URL}/healthz", timeout=5).close()
        except OSError:
            time.sleep(0.1)
    raise SystemExit("the server didn't start")


def fill_book():
    """Returns how many days each name was promised."""
    choices, promised = random.Random(1), {}
    for number in range(PROMISES):
        name, days = f"Soul {number}", choices.choice([1] * 7 + [3, 3, 9])
        anniversary = {"month": choices.randint(1, 12), "day": choices.randint(1, 28)}
        wording = {"name": name, "intention": "departed"}
        call("requests/ask", wording=wording, anniversary=anniversary, days=days)
        call("answers/accept", seen=call("answers/waiting")[0]["proposal"])
        promised[name] = days
    return promised


def names_by_guests_dates():
    """Returns the names that each day should have, going by the dates that the guest is given."""
    names = collections.defaultdict(list)
    for followed in call("requests/mine"):
        for placed in followed["years"]:
            first, last = (datetime.date.fromisoformat(placed["dates"][end]) for end in ("first", "last"))
            for offset in range((last - first).days + 1):
                names[first + datetime.timedelta(days=offset)].append(followed["asked"]["wording"]["name"])
    return names


def check_year(year, feasts, promised):
    day, read_yesterday, expected = datetime.date(year, 1, 1), None, names_by_guests_dates()
    while day.year == year:
        lines = call("reading/list", date=str(day))["lines"]
        assert len(lines) <= (0 if str(day) in feasts else LIMIT), day
        assert sorted(line["spoken"]["name"] for line in lines) == sorted(expected[day]), day
        read = {(line["spoken"]["name"], line["day_of_run"]) for line in lines}
        if read_yesterday is not None:
            unfinished = {(name, nth + 1) for name, nth in read_yesterday if nth < promised[name]}
            assert unfinished == {(name, nth) for name, nth in read if nth > 1}, day
        day, read_yesterday = day + datetime.timedelta(days=1), read


def longest(number, characters):
    return str(number).ljust(characters, "\U00020000")  # a letter of four bytes


def longest_paste(sender_of):
    return "\r\n".join(
        "\t".join([
            longest(sender_of(number), 100), longest(sender_of(number), 300), longest(number, 100),
            f"{number % 28 + 1} {calendar.month_name[number % 12 + 1]}", "40", "thanksgiving", longest(number, 100),
        ])
        for number in range(LINES)
    )


def paste_and_post(sender_of, senders):
    text = longest_paste(sender_of)
    previewed = call("old_book/preview", text=text)["fits"]
    assert call("old_book/confirm", text=text) == LINES
    assert len(call("old_book/preview", text=text)["faulty"]) == LINES

    letters = call("post/due")
    assert len(letters) == call("reminders/current")["letters_due"] == senders
    told = [(item["name"], item["remembrances"][0]["span"]) for letter in letters for item in letter["items"]]
    assert told == [(line["name"], line["first"]) for line in previewed]
    assert call("post/mark_posted", letters=letters) == []
    assert call("post/due") == [] and call("reminders/current")["letters_due"] == 0
    return letters[0]["correspondent_id"]


def check_old_book():
    assert "too_full" in call("old_book/preview", text=longest_paste(lambda number: number))
    soon = datetime.date.fromisoformat(call("limits/list")["today"]) + datetime.timedelta(days=2)
    call("limits/set", limit={"since": str(soon), "names": 1000})
    paste_and_post(lambda number: number, senders=LINES)
    busiest = paste_and_post(lambda number: LINES, senders=1)

    wording, anniversary = {"name": "Walter", "intention": "departed"}, {"month": 5, "day": 4}
    call("correspondents/write_in", sender={"picked": busiest}, wording=wording, anniversary=anniversary, days=40)
    assert len(call("correspondents/one", id=busiest)["promises"]) == LINES + 1
    assert len(call("correspondents/list")) == LINES + 1
    assert len(call("register/entries")) == PROMISES + 2 * LINES + 1


def check_correction(number):
    def dates_by_promise():
        return [(entry["number"], entry["date"], entry.get("next")) for entry in call("register/entries")]

    before, request_id = dates_by_promise(), call("register/entries")[number - 1]["request_id"]
    call("redating/correct", id=request_id, corrections_seen=0, anniversary={"month": 8, "day": 30})
    after = dates_by_promise()
    assert after[: number - 1] == before[: number - 1]
    assert after[number - 1][:2] == (number, "2000-08-30")


settings = {"ADMIN_EMAIL": "master@example.com", "ADMIN_PASSWORD": "a-long-password", "SMTP": "log"}
with open("server.log", "w") as log:
    server = subprocess.Popen([os.environ["PROGRAM"]], env=os.environ | settings, stdout=log, stderr=log)
try:
    wait_until_up()
    call("account/sign_in", email=settings["ADMIN_EMAIL"], password=settings["ADMIN_PASSWORD"])
    promised = fill_book()
    year = call("feasts/of_year")["year"] + 1
    feasts = call("feasts/of_year", wanted=year)["suggested"]
    print("The feasts moved", call("feasts/add", feasts=feasts), "remembrances.")
    check_year(year, {feast["date"] for feast in feasts}, promised)
    assert len(call("register/entries")) == PROMISES
    assert call("reminders/current").get("overdue") is None
    check_old_book()
    check_correction(1)
    check_correction(PROMISES + 2 * LINES)
    for export, seconds in slowest.items():
        print(f"{export}: {seconds * 1000:.0f} ms at most")
finally:
    server.terminate()
    server.wait()
