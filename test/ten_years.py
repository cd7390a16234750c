#!/usr/bin/env python3
"""Gives the built server 40 tenancies, each paid late for ten years, and reads the overview.
Then it gives one of them a credit and a charge for each of those months."""
import datetime, http.cookiejar, json, os, subprocess, time, urllib.error, urllib.request, uuid

URL = os.environ["URL"]
TENANCIES, MONTHS = 40, 118
browser = urllib.request.build_opener(urllib.request.HTTPCookieProcessor(http.cookiejar.CookieJar()))


def call(export, **arguments):
    headers = {"Content-Type": "application/json", "Idempotency-Key": str(uuid.uuid4()), "Origin": URL}
    request = urllib.request.Request(f"{URL}/_calls/{export}", json.dumps(arguments).encode(), headers)
    try:
        return json.loads(browser.open(request, timeout=30).read() or "null")
    except urllib.error.HTTPError as refusal:
        raise SystemExit(f"{export}: {refusal.code} {refusal.read().decode()}")


def wait_until_serving():
    for _ in range(300):
        try:
            return browser.open(f"{URL}/healthz")
        except OSError:
            time.sleep(0.1)


def day_of(months_ago, day):
    today = datetime.datetime.now(datetime.timezone.utc)
    year, month = divmod(today.year * 12 + today.month - 1 - months_ago, 12)
    return datetime.date(year, month + 1, day).isoformat()


def add_late_payer(name):
    terms = dict(rent=1000, grace_days=5, late_fee=50)
    tenancy = dict(name=name, email=f"{name}@example.com", home=name, terms=terms)
    tenancy_id = call("tenancies/add", tenancy=dict(tenancy, first_due=day_of(MONTHS, 1)))
    for months_ago in range(MONTHS, 0, -1):
        transfer = dict(amount=1050, arrived_on=day_of(months_ago, 10), for_fees=50)
        call("decisions/record", tenancy_id=tenancy_id, transfer=transfer)

    on_time = dict(amount=1025, arrived_on=day_of(0, 1))
    call("decisions/record", tenancy_id=tenancy_id, transfer=on_time)
    return tenancy_id


def check_credits_and_charges(tenancy_id):
    for months_ago in range(MONTHS, 0, -1):
        month = day_of(months_ago, 1)[:7]
        call("credits/give", id=tenancy_id, month=month, amount=1, reason="r" * 200)
        call("charges/add", id=tenancy_id, amount=1_000_000, reason="r" * 200)

    call("charges/cancel", id=tenancy_id, number=1, reason="r" * 200)
    balance = call("statements/statement", id=tenancy_id)["balance"]
    owed, ahead = 1_000_000 * (MONTHS - 1), 25 + MONTHS
    assert (float(balance["owed"]), float(balance["ahead"])) == (owed, ahead), balance
    last_row = call("spreadsheet/as_csv", id=tenancy_id).splitlines()[-1]
    assert float(last_row.split(",")[-1].strip('"')) == owed - ahead, last_row


settings = dict(os.environ, ADMIN_EMAIL="lee@example.com", ADMIN_PASSWORD="a-password", SMTP="log")
server = subprocess.Popen([os.environ["PROGRAM"]], env=settings, stderr=subprocess.DEVNULL)
try:
    wait_until_serving()
    call("account/sign_in", email="lee@example.com", password="a-password")
    ids = [add_late_payer(f"tenant{number}") for number in range(TENANCIES)]

    started = time.monotonic()
    balances = [tenancy["balance"] for tenancy in call("overview/overview")["tenancies"]]
    print(f"The overview took {time.monotonic() - started:.2f} s.")
    assert [(float(it["owed"]), float(it["ahead"])) for it in balances] == [(0, 25)] * TENANCIES
    check_credits_and_charges(ids[0])
finally:
    server.terminate()
    server.wait()
