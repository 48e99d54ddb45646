#!/usr/bin/env python3
"""Checks the included tables, and translations into them, against the formatters they describe."""
import datetime, json, os, shutil, subprocess, sys, tempfile, time, zoneinfo

END = "\x1e"
HERE = "test/formatters"


def run(*command, **options):
    return subprocess.run(command, check=True, stdout=subprocess.PIPE, encoding="utf-8", **options).stdout


def c_library(patterns, zone, seconds, nanoseconds):
    os.environ["TZ"] = zone
    time.tzset()
    return [time.strftime(pattern, time.localtime(seconds)) for pattern in patterns]


def python(patterns, zone, seconds, nanoseconds):
    # A datetime has its own zone, so the machine's must make no difference.
    os.environ["TZ"] = "Asia/Tokyo"
    time.tzset()
    moment = datetime.datetime.fromtimestamp(seconds, zoneinfo.ZoneInfo(zone))
    return [moment.replace(microsecond=nanoseconds // 1000).strftime(pattern) for pattern in patterns]


def gnu_date(patterns, zone, seconds, nanoseconds):
    env = {**os.environ, "TZ": zone, "LC_ALL": "C"}
    results = []
    for at in range(0, len(patterns), 1000):
        joined = END.join(patterns[at:at + 1000])
        results += run("date", f"--date=@{seconds}.{nanoseconds:09}", f"+{joined}", env=env)[:-1].split(END)
    return results


def program(*command):
    def format_all(patterns, *moment):
        return run(*command, *map(str, moment), input="".join(each + END for each in patterns)).split(END)[:-1]
    return format_all


def main(folder):
    missing = [tool for tool in ["gcc", "go", "javac", "pkg-config"] if not shutil.which(tool)]
    if missing or subprocess.run(["pkg-config", "--exists", "icu-i18n"]).returncode != 0:
        with open(os.environ["SKIP_FILE"], "w") as file:
            file.write(f"needs {', '.join(missing) or 'ICU'}")
        return 0

    run("stet", "build", f"{HERE}/cases.stet", "-o", f"{folder}/cases")
    run("gcc", f"{HERE}/format.c", "-o", f"{folder}/icu", *run("pkg-config", "--cflags", "--libs", "icu-i18n", "icu-uc").split())
    run("go", "build", "-o", f"{folder}/go", f"{HERE}/format.go", env={**os.environ, "GOCACHE": f"{folder}/cache"})
    run("javac", "-d", folder, f"{HERE}/Format.java")
    formatters = {
        "posix": c_library, "glibc": c_library, "python": python, "gnu_date": gnu_date,
        "unicode": program(f"{folder}/icu"), "java": program("java", "-cp", folder, "Format"), "go": program(f"{folder}/go"),
    }

    checked = wrong = 0
    for line in run(f"{folder}/cases").splitlines():
        batch = json.loads(line)
        printed = formatters[batch["dialect"]](batch["patterns"], batch["zone_id"], batch["seconds"], batch["nanoseconds"])
        rows = list(zip(batch["patterns"], batch["expected"], printed, strict=True))
        differing = [row for row in rows if row[1] != row[2]]
        for pattern, expected, actual in sorted(set(differing), key=lambda row: len(row[0]))[:8]:
            print(f"{batch['dialect']}: {pattern!r} printed {actual!r}, and not {expected!r}")
        checked += len(rows)
        wrong += len(differing)

    print(f"{wrong} of {checked} were wrong")
    return 1 if wrong or not checked else 0


with tempfile.TemporaryDirectory() as folder:
    sys.exit(main(folder))
