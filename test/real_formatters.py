#!/usr/bin/env python3
"""Checks the included tables, and translations into them, against the formatters they describe.

With --record, it also saves what ICU, Java and Go print for each code, for formatters/cases.tests.
"""
import datetime, json, os, re, shutil, subprocess, sys, tempfile, time, zoneinfo

END = "\x1e"
HERE = "test/formatters"
RECORDED = ["unicode", "java", "go"]


def run(*command, input="", **options):
    # Text mode would turn a carriage return into a newline.
    return subprocess.run(command, check=True, input=input.encode(), stdout=subprocess.PIPE, **options).stdout.decode()


def c_library(patterns, zone, seconds, nanoseconds):
    os.environ["TZ"] = zone
    time.tzset()
    return [time.strftime(pattern, time.localtime(seconds)) for pattern in patterns]


def python(patterns, zone, seconds, nanoseconds):
    # A datetime has its own zone, so the machine's must make no difference.
    os.environ["TZ"] = "Asia/Tokyo"
    time.tzset()
    moment = datetime.datetime.fromtimestamp(seconds, zoneinfo.ZoneInfo(zone))
    return [moment.replace(microsecond=nanoseconds // 1000).strftime(pattern) for pattern in patterns]


def gnu_date(patterns, zone, seconds, nanoseconds):
    env = {**os.environ, "TZ": zone, "LC_ALL": "C"}
    results = []
    for at in range(0, len(patterns), 1000):
        joined = END.join(patterns[at:at + 1000])
        results += run("date", f"--date=@{seconds}.{nanoseconds:09}", f"+{joined}", env=env)[:-1].split(END)
    return results


DAY_JS = {"YYYY": "%Y", "YY": "%y", "M": "%-m", "MM": "%m", "MMM": "%b", "MMMM": "%B", "D": "%-d", "DD": "%d", "HH": "%H", "mm": "%M", "A": "%p"}
PHP = {"Y": "%Y", "y": "%y", "n": "%-m", "m": "%m", "M": "%b", "F": "%B", "j": "%-d", "d": "%d", "H": "%H", "i": "%M", "A": "%p"}


def imitation(tokens, codes):
    """Stands in for a formatter that isn't needed here. The regex's first group is quoted text."""
    def format_all(patterns, *moment):
        values = dict(zip(codes, python(codes.values(), *moment)))
        return [re.sub(tokens, lambda token: token[1] or values[token[0]], each, flags=re.DOTALL) for each in patterns]
    return format_all


def has(*tools):
    return all(map(shutil.which, tools))


def program(*command):
    def format_all(patterns, *moment):
        return run(*command, *map(str, moment), input="".join(each + END for each in patterns)).split(END)[:-1]
    return format_all


def icu(folder):
    if not has("gcc", "pkg-config") or subprocess.run(["pkg-config", "--exists", "icu-i18n"]).returncode != 0:
        return None
    run("gcc", f"{HERE}/format.c", "-o", f"{folder}/icu", *run("pkg-config", "--cflags", "--libs", "icu-i18n", "icu-uc").split())
    return program(f"{folder}/icu")


def java(folder):
    if not has("javac", "java"):
        return None
    run("javac", "-d", folder, f"{HERE}/Format.java")
    return program("java", "-cp", folder, "Format")


def go(folder):
    if not has("go"):
        return None
    run("go", "build", "-o", f"{folder}/go", f"{HERE}/format.go", env={**os.environ, "GOCACHE": f"{folder}/cache"})
    return program(f"{folder}/go")


def format_in_parts(formatter, translations, *moment):
    """Formats and joins each list of parts, as README.md tells a caller to."""
    def pattern_and_count(part):
        return part.get("clipped") or (part["pattern"], 0)

    patterns = [pattern_and_count(part)[0] for parts in translations for part in parts if "text" not in part]
    printed = iter(formatter(patterns, *moment))
    return ["".join(part.get("text") or next(printed)[pattern_and_count(part)[1]:] for part in parts) for parts in translations]


def main(folder):
    run("stet", "build", f"{HERE}/cases.stet", "-o", f"{folder}/cases")
    formatters = {
        "posix": c_library, "glibc": c_library, "python": python, "gnu_date": gnu_date,
        "unicode": icu(folder), "java": java(folder), "go": go(folder),
        "day_js": imitation(r"\[([^\]]+)]|YYYY|YY|M{1,4}|D{1,2}|HH|mm|A", DAY_JS),
        "php": imitation(r"\\(.)|[A-Za-z]", PHP),
    }

    checked = wrong = 0
    recording = {}
    for line in run(f"{folder}/cases").splitlines():
        batch = json.loads(line)
        if not formatters[batch["dialect"]]:
            continue
        formatter, moment = formatters[batch["dialect"]], (batch["zone_id"], batch["seconds"], batch["nanoseconds"])
        rows = list(zip(batch["patterns"], batch["expected"], formatter(batch["patterns"], *moment), strict=True))
        in_parts, joined = zip(*batch["in_parts"])
        rows += zip(map(str, in_parts), joined, format_in_parts(formatter, in_parts, *moment), strict=True)
        differing = [row for row in rows if row[1] != row[2]]
        for pattern, expected, actual in sorted(set(differing), key=lambda row: len(row[0]))[:8]:
            print(f"{batch['dialect']}: {pattern!r} printed {actual!r}, and not {expected!r}")
        if batch["dialect"] in RECORDED:
            for pattern, _, actual in rows[:batch["code_count"]]:
                recording.setdefault((batch["dialect"], pattern), []).append(actual)
        checked += len(rows)
        wrong += len(differing)

    print(f"{wrong} of {checked} were wrong")
    if wrong or not checked:
        return 1

    # The rest have passed, but the run counts as skipped so that the gap is seen.
    missing = [name for name, formatter in formatters.items() if not formatter]
    if missing:
        with open(os.environ.get("SKIP_FILE", "/dev/stderr"), "w") as file:
            file.write(f"no tools for {', '.join(missing)}; the other dialects passed\n")
    elif "--record" in sys.argv:
        with open(f"{HERE}/recorded.txt", "w", encoding="utf-8") as file:
            file.writelines("|".join([*key, *printed]) + "\n" for key, printed in recording.items())
    return 0


with tempfile.TemporaryDirectory() as folder:
    sys.exit(main(folder))
