#!/usr/bin/env python3
"""Gives the built server 40 tenancies, each paid late for ten years, and reads the overview.
Then it gives one of them a credit and a charge for each of those months, and moves all of
another's payments away and back."""
import datetime, http.cookiejar, json, os, subprocess, time, urllib.error, urllib.request, uuid

URL = os.environ["URL"]
TENANCIES, MONTHS = 40, 118
browser = urllib.request.build_opener(urllib.request.HTTPCookieProcessor(http.cookiejar.CookieJar()))


def call(export, **arguments):
    headers = {"Content-Type": "application/json", "Idempotency-Key": str(uuid.uuid4()), "Origin": URL}
    request = urllib.request.Request(f"{URL}/_calls/{export}", json.dumps(arguments).encode(), headers)
    try:
        return json.loads(browser.open(request, timeout=30).read() or "null")
    except urllib.error.HTTPError as refusal:
        raise SystemExit(f"{export}: {refusal.code} {refusal.read().decode()}")


def wait_until_serving():
    for _ in range(300):
        try:
            return browser.open(f"{URL}/healthz")
        except OSError:
            time.sleep(0.1)


def day_of(months_ago, day):
    today = datetime.datetime.now(datetime.timezone.utc)
    year, month = divmod(today.year * 12 + today.month - 1 - months_ago, 12)
    return datetime.date(year, month + 1, day).isoformat()


def add_late_payer(name):
    terms = dict(rent=1000, grace_days=5, late_fee=50)
    tenancy = dict(name=name, email=f"{name}@example.com", home=name, terms=terms)
    tenancy_id = call("tenancies/add", tenancy=dict(tenancy, first_due=day_of(MONTHS, 1)))
    for months_ago in range(MONTHS, 0, -1):
        transfer = dict(amount=1050, arrived_on=day_of(months_ago, 10), for_fees=50)
        call("decisions/record", tenancy_id=tenancy_id, transfer=transfer)

    on_time = dict(amount=1025, arrived_on=day_of(0, 1))
    call("decisions/record", tenancy_id=tenancy_id, transfer=on_time)
    return tenancy_id


def check_credits_and_charges(tenancy_id):
    for months_ago in range(MONTHS, 0, -1):
        month = day_of(months_ago, 1)[:7]
        call("credits/give", id=tenancy_id, month=month, amount=1, reason="r" * 200)
        call("charges/add", id=tenancy_id, amount=1_000_000, reason="r" * 200)

    call("charges/cancel", id=tenancy_id, number=1, reason="r" * 200)
    balance = call("statements/statement", id=tenancy_id)["balance"]
    owed, ahead = 1_000_000 * (MONTHS - 1), 25 + MONTHS
    assert (float(balance["owed"]), float(balance["ahead"])) == (owed, ahead), balance
    last_row = call("spreadsheet/as_csv", id=tenancy_id).splitlines()[-1]
    assert float(last_row.split(",")[-1].strip('"')) == owed - ahead, last_row


def move_all(from_id, to_id, numbers, is_separate):
    for number in numbers:
        seen = dict(tenancy_id=from_id, number=number, revision=0)
        call("moves/move", seen=seen, destination_id=to_id, reason="r" * 200, is_separate=is_separate)


def check_moves(home_id, other_id):
    def figures(tenancy_id):
        balance = call("statements/statement", id=tenancy_id)["balance"]
        return float(balance["owed"]), float(balance["ahead"])

    count = MONTHS + 1
    assert len(call("moves/destinations", id=home_id)) == TENANCIES - 1
    move_all(home_id, other_id, range(1, count + 1), is_separate=True)
    owed, ahead = figures(home_id)
    assert owed >= 1050 * MONTHS + 1000 and ahead == 0, (owed, ahead)

    # None of them is taken for a repeat of itself.
    move_all(other_id, home_id, range(count + 1, 2 * count + 1), is_separate=False)
    assert figures(home_id) == figures(other_id) == (0, 25)
    payments = call("statements/statement", id=home_id)["payments"]
    assert [len(it["earlier"]) for it in payments] == [1] * count + [2] * count


settings = dict(os.environ, ADMIN_EMAIL="lee@example.com", ADMIN_PASSWORD="a-password", SMTP="log")
server = subprocess.Popen([os.environ["PROGRAM"]], env=settings, stderr=subprocess.DEVNULL)
try:
    wait_until_serving()
    call("account/sign_in", email="lee@example.com", password="a-password")
    ids = [add_late_payer(f"tenant{number}") for number in range(TENANCIES)]

    started = time.monotonic()
    balances = [tenancy["balance"] for tenancy in call("overview/overview")["tenancies"]]
    print(f"The overview took {time.monotonic() - started:.2f} s.")
    assert [(float(it["owed"]), float(it["ahead"])) for it in balances] == [(0, 25)] * TENANCIES
    check_credits_and_charges(ids[0])
    check_moves(ids[1], ids[2])
finally:
    server.terminate()
    server.wait()
