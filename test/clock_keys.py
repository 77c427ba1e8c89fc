#!/usr/bin/env python3
"""Makes up keys from the clock, runs each through a season with a pretend clock, and counts them."""
import builtins
import datetime
import random
import sys
import time
from types import SimpleNamespace

from real_runs import indented, projections, run

OPENS = datetime.datetime(2027, 5, 8)
SECONDS = {"day": 86400, "hour": 3600, "minute": 60, "second": 1}

# The ways to read each part, as a number or as text.
PARTS = {
    "year": ["now.year", "time.localtime().tm_year", "now.strftime('%Y')"],
    "month": ["now.month", "date.today().month", "time.localtime()[1]", "time.strftime('%B')"],
    "day": ["now.day", "time.gmtime().tm_mday", "int(time.strftime('%d'))"],
    "day of the year": ["now.timetuple().tm_yday", "now.strftime('%j')"],
    "weekday": ["now.weekday()", "date.today().isoweekday()", "now.strftime('%a')"],
    "hour": ["now.hour", "time.localtime().tm_hour", "format(now, '%H')", "HOURS[now.hour]"],
    "minute": ["now.minute", "now.time().minute", "now.strftime(MINUTES)", "now.minute % 60"],
    "second": ["now.second", "time.localtime().tm_sec", "time.strftime('%S', time.localtime())"],
}
WHOLE_KEYS = [
    "date.today()", "now.date()", "str(date.today())", "now.date().isoformat()", "now.toordinal()",
    "date(now.year, now.month, now.day)", "(now - timedelta(days=1)).date()", "now.isoformat()[:10]",
    "str(now)[:13]", "str(now)[11:13]", "time.localtime()[:3]", "time.localtime()", "time.ctime()",
    "now.isoformat(timespec='minutes')", "now.replace(minute=0, second=0, microsecond=0)",
    "now.replace(second=0)", "f'{now:%F %R}'", "'{:%d/%m %H}'.format(now)", "now.strftime('%x %X')",
    "now.month * 100 + now.day", "int(time.time())", "time.time() // 3600", "int(time.time() / 60)",
    "int(now.timestamp()) // 60", "int(time.time()) % 60", "int(time.time() * 1000)", "now",
    "time.time()", "now.isoformat()", "now.strftime('%S.%f')", "(now.second, now.microsecond)",
    "datetime.fromtimestamp(time.time()).date()", "datetime.today().strftime('%%d %m')",
]
ONE_WRITE = "d[KEY] = 1"
WRITES = [
    ONE_WRITE, "key = KEY\nd[key] = 0\nd[key] = 1", "d.setdefault(KEY, 0)", "d.update({KEY: 1})",
    "key = KEY\nif key not in d: d[key] = 0", "for _ in range(2): d[KEY] = 1",
    "key = KEY\nif coin(): d[key] = 0\nd[key] = 1",
]
SETUP = """\
import time
from datetime import date, datetime, timedelta
d = {}; MINUTES = '%M'; HOURS = [f'{hour}h' for hour in range(24)]
while more():
    now = datetime.now()
"""


def joined(parts, rng):
    listed = ", ".join(parts)
    return rng.choice([
        f"({listed},)", 'f"' + " ".join(f"{{{part}}}" for part in parts) + '"',
        f"'{' %s' * len(parts)}' % ({listed},)", f"'{' {}' * len(parts)}'.format({listed})",
        " + ' ' + ".join(f"str({part})" for part in parts), f"'-'.join(map(str, [{listed}]))"])


def made_up_key(rng):
    """Leaves no gap below the day, so that the finest part is what tells two keys apart."""
    names = rng.choice([["month", "day"], ["day of the year"], ["month"], ["day"], ["weekday"], []])
    names = ["year"] * rng.randrange(2) + names + ["hour", "minute", "second"][:rng.randrange(4)]
    return joined([rng.choice(PARTS[name]) for name in names or ["hour"]], rng)


def keys_at(source, moments):
    """Runs one pass at each of the moments, and returns how many keys it made."""
    pending, clock = iter(moments), SimpleNamespace()

    def more():
        clock.now = next(pending, None)
        return clock.now

    class Date(datetime.date):
        today = classmethod(lambda _: clock.now.date())

    class DateTime(datetime.datetime):
        now = today = classmethod(lambda _: clock.now)
        fromtimestamp = classmethod(lambda _, seconds: datetime.datetime.utcfromtimestamp(seconds))

    modules = {
        "datetime": SimpleNamespace(date=Date, datetime=DateTime, timedelta=datetime.timedelta),
        "time": SimpleNamespace(
            time=lambda: clock.now.replace(tzinfo=datetime.timezone.utc).timestamp(),
            localtime=lambda: clock.now.timetuple(), gmtime=lambda: clock.now.timetuple(),
            ctime=lambda: clock.now.ctime(),
            strftime=lambda format, *_: time.strftime(format, clock.now.timetuple()))}
    pretend = {**vars(builtins),
               "__import__": lambda name, *_: modules.get(name) or sys.modules[name]}
    return len(run(source, more=more, coin=lambda: False, __builtins__=pretend)["d"])


def keys_each_day(source):
    """Returns 0 for a fixed set, which has the same keys on some two days of a year."""
    def count(step, passes):
        return keys_at(source, [OPENS + datetime.timedelta(seconds=step * n) for n in range(passes)])

    if count(0.25, 4) == 4:
        return 4 * SECONDS["day"]
    if count(SECONDS["day"], 300) < 300:
        return 0
    return max(SECONDS["day"] // step for step in SECONDS.values() if count(step, 20) == 20)


rng = random.Random(0)
rates = "--fps 4 --visitors 0 --opens 2027-05-08 --closes 2027-05-17".split()
wrong = []
for key in WHOLE_KEYS + [made_up_key(rng) for _ in range(int(sys.argv[1]) if sys.argv[1:] else 120)]:
    daily = keys_each_day(SETUP + indented(f"d[{key}] = 1"))

    # A key that's new each time is counted for each line that writes it.
    write = ONE_WRITE if daily > SECONDS["day"] else rng.choice(WRITES)
    count = projections(SETUP + indented(write.replace("KEY", key)), rates).get("d", 0)
    if count != 10 * daily:
        wrong.append(f"{key} makes {10 * daily} keys, not {count}, in:\n{write}")
assert not wrong, f"{len(wrong)} are wrong. For one, {wrong[0]}"
