"""What the scripts share: the built server, and the people who call it."""
import contextlib
import http.client
import json
import os
import subprocess
import time
from concurrent.futures import ThreadPoolExecutor
from datetime import datetime, timedelta, timezone

PASSWORD = "a-password-for-scripts"


def request(method, path, body=None, headers=None):
    connection = http.client.HTTPConnection("127.0.0.1", int(os.environ["PORT"]), timeout=120)
    with contextlib.closing(connection):
        connection.request(method, path, body, headers or {})
        response = connection.getresponse()
        return response, response.read()


@contextlib.contextmanager
def server(admin):
    """Runs on the data in this folder. Naming a new admin adds an account without any mail."""
    settings = {"DATA": "data", "ADMIN_EMAIL": f"{admin}@example.com", "ADMIN_PASSWORD": PASSWORD}
    with open("server.log", "a") as log:
        program = subprocess.Popen(
            [os.environ["PROGRAM"]], env=os.environ | settings, stdout=log, stderr=log
        )

    try:
        wait_for_start()
        yield
    finally:
        program.terminate()
        program.wait()


def wait_for_start():
    for _ in range(600):
        with contextlib.suppress(ConnectionError):
            if request("GET", "/healthz")[0].status == 200:
                return
        time.sleep(0.1)

    raise TimeoutError("the server didn't start")


class Refused(Exception):
    pass


class Person:
    def __init__(self, name):
        self.headers = {"content-type": "application/json", "origin": os.environ["URL"]}
        self.send("account/sign_in", email=f"{name}@example.com", password=PASSWORD)

    def send(self, export, **arguments):
        body = json.dumps(arguments, ensure_ascii=False).encode()
        response, answer = request("POST", f"/_calls/{export}", body, self.headers)
        if response.status != 200:
            raise Refused(f"{export} got {response.status}: {answer[:200].decode()}")

        if cookies := response.headers.get_all("set-cookie"):
            self.headers["cookie"] = "; ".join(cookie.split(";")[0] for cookie in cookies)

        return json.loads(answer)

    def refusal(self, export, **arguments):
        """Returns why the call was refused, or None if it wasn't."""
        try:
            self.send(export, **arguments)
        except Refused as refused:
            return str(refused)


def side_by_side(work, items):
    """Calls that overlap share a write to the disk, which makes filling the store quicker."""
    with ThreadPoolExecutor(8) as pool:
        return list(pool.map(work, items))


def change_times_ten_times(supervisor, reason):
    """Makes a shift's every allowed change to each loose end on the desk."""
    today = datetime.now(timezone.utc).date()

    def change(card):
        was = card["times"]
        for days in range(2, 12):
            day = today + timedelta(days)
            now = {"not_before": f"{day}T09:00:00.000Z", "due_by": f"{day}T12:00:00.000Z"}
            times = {"was": was, "now": now}
            was = supervisor.send("retiming/change", number=card["number"], times=times, reason=reason)

    side_by_side(change, supervisor.send("board/current")["cards"])


def end_shift(shift, numbers, mark, note=""):
    """Returns the cards that were accepted. Ann works the odd shifts, and Bo the even ones."""
    worker, reader = map(Person, ["ann", "bo"] if shift % 2 else ["bo", "ann"])

    def mark_one(number):
        seen = {"number": number, "shift_number": shift, "note": ""}
        worker.send("marking/mark", seen=seen, chosen=mark, note=note)

    side_by_side(mark_one, numbers)
    worker.send("handover/offer", shift_number=shift, message={"was": "", "now": ""})
    board = reader.send("board/current")
    reader.send("handover/accept", shift_number=shift, revision=board["revision"])
    return board["cards"]
