#!/usr/bin/env python3
"""Runs the built program, with its real vector code, on large files whose answers are known."""
import collections
import csv
import io
import itertools
import os
import pathlib
import random
import subprocess
import sys
import time

PROJECT = pathlib.Path(__file__).resolve().parent.parent
RULES = PROJECT / "rules" / "thai.rules"
EK, THO, AM, NIKHAHIT = "\u0e48", "\u0e49", "\u0e33", "\u0e4d"

WORDS = """โรงแรม บ้าน ริมน้ำ ที่พัก ผู้ใหญ่ เชียงใหม่ ภูเก็ต รีสอร์ท ศรีพันธุ์ ทองคำ แสงจันทร์ ป่าตอง
    ศักดิ์สิทธิ์ สวน ทะเล วิว เกาะ สมุย พัทยา กระบี่ Hotel Café 東京""".split()

# What's meant, and what's typed for it.
CLEAR_SLIPS = [
    ("แ", "เเ"),
    (EK, EK + EK),
    ("\u0e35" + EK, EK + "\u0e35"),
    ("\u0e39" + THO, THO + "\u0e39"),
    ("\u0e34", "\u0e34\u0e34\u0e34"),
    (THO + AM, AM + THO),
    (THO + AM, NIKHAHIT + THO + "า"),
    (AM, NIKHAHIT + "า"),
]


def command(*options, listings="in.csv", rules=RULES):
    return [os.environ["PROGRAM"], listings, "--rules", rules, *options]


def execute(arguments, stdout=subprocess.PIPE, **settings):
    return subprocess.run(arguments, stdout=stdout, stderr=subprocess.PIPE, timeout=60, **settings)


def run(title, text, *options):
    """Returns the exit code, the report's rows and the repaired file."""
    pathlib.Path("in.csv").write_bytes(text.encode())
    start = time.monotonic()
    done = execute(command("--out", "out.csv", *options))
    print(f"{title}: {os.path.getsize('in.csv') / 1e6:.0f} MB in {time.monotonic() - start:.2f} s")
    assert done.stderr == b"", done.stderr
    rows = list(csv.reader(io.StringIO(done.stdout.decode())))[1:]
    return done.returncode, rows, pathlib.Path("out.csv").read_bytes().decode()


def saved_questions():
    return list(csv.reader(io.StringIO(pathlib.Path("asked.csv").read_bytes().decode())))[1:]


def lines_of(rows, action):
    return [int(row[1]) for row in rows if row[0] == action]


def as_file(names):
    rows = (f'{at},{name},"{at % 997} ถนนสุขุมวิท, กรุงเทพฯ"\n' for at, name in enumerate(names))
    return "id,name,address\n" + "".join(rows)


def check_a_million_listings():
    rng = random.Random(1)
    typed, meant, repairs, reviews = [], [], [], []
    for line in range(2, 1_000_002):
        name = as_typed = " ".join(rng.choices(WORDS, k=4))
        if rng.random() < 0.005 and THO in name:
            name = as_typed = name.replace(THO, THO + EK, 1)
            reviews.append(line)
        elif rng.random() < 0.05:
            as_typed = name.replace(*rng.choice(CLEAR_SLIPS), 1)
            if as_typed != name:
                repairs.append(line)
        typed.append(as_typed)
        meant.append(name)

    code, rows, repaired = run("a million listings", as_file(typed))
    assert code == 1
    assert repaired == as_file(meant)
    assert lines_of(rows, "repair") == repairs
    assert lines_of(rows, "review") == reviews

    by_name, groups = collections.defaultdict(list), collections.defaultdict(list)
    for line, name in enumerate(meant, 2):
        by_name[name].append(line)
    for row in rows:
        if row[0] == "identical":
            groups[row[3]].append(int(row[1]))
    merged = [lines for lines in by_name.values() if len({typed[line - 2] for line in lines}) > 1]
    assert list(groups.values()) == merged

    code, rows, again = run("a second run", repaired)
    assert code == 1 and again == repaired
    assert [(row[0], int(row[1])) for row in rows] == [("review", line) for line in reviews]


def check_a_round_trip():
    """One listing in ten has a doubt, in one of 20,000 phrases."""
    endings = ["".join(letters) for letters in itertools.product("กขคงจชซดตทนบปพ", repeat=4)][:20_000]

    def listings(start):
        names = (f"Hotel {at}" if at % 10 else start + endings[at // 10 % 20_000] for at in range(2_000_000))
        return "name\n" + "\n".join(names)

    doubtful, meant = f"บ{THO}{EK}าน", f"บ{THO}าน"
    typed = listings(doubtful)
    code, rows, saved = run("20,000 questions", typed, "--questions")
    assert code == 1 and saved == typed
    assert [(row[0], row[3]) for row in rows] == [(doubtful + ending, "10") for ending in endings]

    code, report, saved = run("the report and those questions", typed, "--ask", "asked.csv")
    assert code == 1 and saved == typed and saved_questions() == rows
    assert [(row[0], int(row[1])) for row in report] == [("review", 2 + 10 * at) for at in range(200_000)]

    sheet = "phrase,answer,suggestions\n" + "".join(f"{row[0]},2,{row[2]}\n" for row in rows)
    pathlib.Path("answers.csv").write_bytes(sheet.encode())
    code, rows, saved = run("two million listings and 20,000 answers", typed, "--answers", "answers.csv")
    assert code == 0 and saved == listings(meant)
    assert [row[:4] for row in rows] == [
        ["decided", str(2 + 10 * at), "name", f"answers.csv:{2 + at % 20_000}"] for at in range(200_000)
    ]

    assert run("a second run with them", saved, "--answers", "answers.csv") == (0, [], saved)
    assert run("nothing left to ask", saved, "--ask", "asked.csv") == (0, [], saved)
    assert saved_questions() == []


def check_one_huge_cell():
    csv.field_size_limit(1 << 30)
    code, rows, repaired = run("a million marks on one consonant", "name\nก" + EK * 1_000_000)
    assert (code, len(rows), repaired) == (0, 1, "name\nก" + EK)

    code, rows, repaired = run("200,000 slips in one cell", "name\n" + "เเก" * 200_000)
    assert (code, len(rows), repaired) == (0, 200_000, "name\n" + "แก" * 200_000)

    code, rows, _ = run("200,000 doubts in one phrase", "name\n" + "ฤา" * 200_000, "--questions")
    assert (code, [row[:4] for row in rows]) == (1, [["ฤา" * 200_000, "", "", "1"]])

    code, rows, repaired = run("100,000 repairs and doubts in one stretch", "name\n" + f"เเา{EK}" * 100_000)
    assert (code, len(rows), repaired) == (1, 200_000, "name\n" + f"แา{EK}" * 100_000)


def early_and_late_tones():
    for consonant in sorted(set(map(chr, range(0xE01, 0xE2F))) - set("ฤฦ")):
        for tone in map(chr, range(0xE48, 0xE4C)):
            yield from ((consonant + vowel + tone, consonant + tone + vowel) for vowel in "ะา")
            yield from ((vowel + tone + consonant, vowel + consonant + tone) for vowel in "เแโใไ")


def after_every_pair():
    """Any two consonants begin one of these, so the screen suspects much of the text."""
    return ((a + b + "๛", "๚") for a, b in itertools.product(map(chr, range(0xE01, 0xE31)), repeat=2))


def after_whole_words():
    """Thousands of these begin alike, and the listings follow each for a long way."""
    words = [word for word in WORDS if "ก" <= word[0] <= "๛"]
    endings = list(itertools.product("๐๑๒๓๔๕๖", repeat=4))
    return ((word + "".join(ending), word) for word in words for ending in endings)


def check_long_tables():
    """The export has none of these lookalikes, so they should change nothing, and cost little."""
    export = subprocess.check_output([sys.executable, "-X", "utf8", PROJECT / "bench" / "export.py", "100000"])
    pathlib.Path("in.csv").write_bytes(export)

    def code_points(text):
        return " ".join(f"U+{ord(char):04X}" for char in text)

    def report_and_seconds(lookalikes):
        lines = (f"lookalike {code_points(typed)} -> {code_points(meant)}\n" for typed, meant in lookalikes)
        pathlib.Path("long.rules").write_bytes(RULES.read_bytes() + "".join(lines).encode())
        start = os.times().children_user
        done = execute(command("--also", "address", "--also", "description", rules="long.rules"))
        assert (done.returncode, done.stderr) == (1, b""), done.stderr
        return done.stdout, os.times().children_user - start

    usual_report, usual_seconds = report_and_seconds([])
    for table in [early_and_late_tones, after_every_pair, after_whole_words]:
        report, seconds = report_and_seconds(table())
        print(f"{table.__name__}: {seconds:.2f} s of processor time, against {usual_seconds:.2f} s")
        assert seconds < 1 + 20 * usual_seconds
        assert report == usual_report


def check_pipes_links_and_devices():
    text = as_file(["เเก", "แก"] * 50_000)
    pathlib.Path("in.csv").write_bytes(text.encode())
    os.symlink("linked.csv", "link.csv")

    def report(listings, out, **settings):
        return execute(command("--out", out, listings=listings), check=True, **settings).stdout

    expected = report("in.csv", "out.csv")
    assert expected.count(b"\n") == 1 + 50_000 + 100_000
    assert report("/dev/stdin", "piped.csv", input=text.encode()) == expected
    assert report("in.csv", "link.csv") == expected and os.path.islink("link.csv")
    assert report("in.csv", "/dev/null") == expected
    for name in ["out.csv", "piped.csv", "linked.csv"]:
        assert pathlib.Path(name).read_bytes().decode() == text.replace("เเ", "แ")


def check_modes_and_a_lost_report():
    text = as_file(["เเก"] * 50_000)
    pathlib.Path("in.csv").write_bytes(text.encode())
    out = pathlib.Path("new.csv")

    execute(command("--out", out), check=True, umask=0o027)
    assert out.stat().st_mode & 0o777 == 0o640

    out.write_bytes(b"an earlier run's output")
    out.chmod(0o600)
    with open("/dev/full", "wb") as full:
        done = execute(command("--out", out), stdout=full)
    assert done.returncode == 2 and done.stderr.startswith(b"thai-slips: "), done
    assert out.read_bytes().decode() == text.replace("เเ", "แ")
    assert out.stat().st_mode & 0o777 == 0o600


def check_where_questions_are_saved():
    pathlib.Path("in.csv").write_bytes("name\nฤา\n".encode())
    os.symlink("both.csv", "to_both.csv")
    os.mkfifo("pipe")

    def ask(out, sheet):
        return execute(command("--out", out, "--ask", sheet))

    assert ask("/dev/null", "/dev/null").returncode == 1
    for out, sheet in [("to_both.csv", "both.csv"), ("free.csv", "missing/q.csv"), ("out.csv", "pipe")]:
        done = ask(out, sheet)
        assert (done.returncode, done.stdout, done.stderr.count(b"\n")) == (2, b"", 1), done
        assert done.stderr.startswith(f"thai-slips: {sheet}: ".encode()), done
    assert not os.path.exists("both.csv")


def check_listings_that_grow_as_they_are_read():
    """The simulator reads a small file in one step, so only a real race can interrupt that."""
    text = ("name\nเเ first old\n" + "between\n" * 60_000 + "เเ last old\n").encode()
    path = pathlib.Path("in.csv")
    rng = random.Random(2)
    for _ in range(500):
        path.unlink(missing_ok=True)
        path.write_bytes(text)
        os.utime(path, (1, 1))
        listings = os.open(path, os.O_WRONLY)
        process = subprocess.Popen(command(), stdout=subprocess.PIPE)
        time.sleep(rng.random() * 0.003)
        os.pwrite(listings, b"new", text.index(b"old"))
        os.utime(listings, (2, 2))  # So the next write is seen, however coarse the disk's clock is.
        os.pwrite(listings, b"new\nadded\n", text.rindex(b"old"))
        os.close(listings)
        report, _ = process.communicate(timeout=60)
        assert process.returncode == 0
        ends = [line.split()[-1] for line in report.decode().splitlines()[1:]]
        assert ends in (["old", "old"], ["new", "old"], ["new", "new"]), ends


check_a_million_listings()
check_a_round_trip()
check_one_huge_cell()
check_long_tables()
check_pipes_links_and_devices()
check_modes_and_a_lost_report()
check_where_questions_are_saved()
check_listings_that_grow_as_they_are_read()
