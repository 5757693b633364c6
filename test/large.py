#!/usr/bin/env python3
"""Runs cases far larger than a usual one through every screen, and prints how long each part took."""
import json
import random
import re
import time
from pathlib import Path

from driver import Program

random.seed(1)
SYLLABLES = ["meth", "eth", "prop", "but", "hex", "oxy", "amin", "chlor", "sulf", "phen", "glyc"]
CHEMICALS = [a + b + c + "ate" for a in SYLLABLES for b in SYLLABLES for c in SYLLABLES]
RANGE = r"\d+ to \d+ wt%"


def amount():
    low = random.randint(1, 40)
    return f"{low} to {low + random.randint(1, 30)} wt% sodium {random.choice(CHEMICALS)}"


def make_case(name, documents, feature=amount):
    """Has 100 claims in one chain, with 300 features."""
    Path(name, "documents").mkdir(parents=True)
    with open(f"{name}/claims.txt", "w") as claims:
        for number in range(1, 101):
            claims.write(f"Claim {number}" + (f" depends on {number - 1}\n" if number > 1 else "\n"))
            claims.writelines(f"- {feature()}\n" for _ in range(3))
    for number, text in enumerate(documents):
        Path(name, "documents", f"{number:02}.txt").write_text(text)


def timed(title, action):
    start = time.monotonic()
    action()
    print(f"{title}: {time.monotonic() - start:.2f} s")


def work_through(name, answers):
    program = Program(name)
    timed(f"{name}: start", lambda: program.press("", "0 of 100 claims"))
    timed(f"{name}: {answers} verdicts, with pauses", lambda: program.confirm(answers))
    timed(f"{name}: choice", lambda: program.press("r\x1b[B\r", "Only y saves"))
    timed(f"{name}: overview", lambda: program.press("c", "no likely passage"))
    timed(f"{name}: passages", lambda: program.press("\x1b[B\r", "Type to search"))
    timed(f"{name}: search", lambda: program.press("zzz", "· 0 passages"))
    program.press("\x1b", "no likely passage")
    timed(f"{name}: chart", program.quit)
    assert len(json.loads(Path(name, "verdicts.json").read_text())["verdicts"]) == answers
    assert "| Claim 1 | Fully covered by D" in Path(name, "chart.md").read_text()


def paragraph(number):
    return f"[{number:04}] " + " ".join(f"The blend may also have {amount()}." for _ in range(8))


# 30 documents of about 100 pages each.
make_case("many", ["\n".join(map(paragraph, range(700))) for _ in range(30)])
work_through("many", 60)

# A table that lost its layout: 300 KB with no end to a sentence or a paragraph.
make_case("unbroken", [" ".join(amount() for _ in range(9000))])
work_through("unbroken", 6)


def broad_paragraph(number):
    return f"[{number:04}] " + " ".join(
        f"The blend may also have {random.uniform(1, 9):.2f} to {random.uniform(20, 40):.2f} wt% glycerol."
        for _ in range(8))


# The most that there can be to compare: every passage has every feature's words, and only the last
# has a contained amount.
example = "\n[0700] The example has 12 wt% glycerol."
make_case("alike", ["\n".join(map(broad_paragraph, range(700))) + example for _ in range(30)],
          lambda: f"{random.uniform(10, 11):.3f} to {random.uniform(13, 19):.3f} wt% glycerol")
program = Program("alike")
timed("alike: start", lambda: program.press("", "The example has"))
program.quit()


def choose_everywhere(name):
    """Confirms every feature in every document, each with a choice. Returns how many that is."""
    wordings = re.findall(r"^- (.*)", Path(name, "claims.txt").read_text(), re.MULTILINE)
    records = []
    for path in sorted(Path(name, "documents").iterdir()):
        for at, (wording, line) in enumerate(zip(wordings, path.read_text().splitlines())):
            passage = line.split(" ", 1)[1]
            bar = re.search(RANGE, passage)
            claimed = {"words": re.search(RANGE, wording)[0]}
            records.append({
                "claim": str(at // 3 + 1), "feature": wording, "document": path.name,
                "passage": passage, "verdict": "discloses",
                "choices": [{"claimed": claimed, "words": bar[0], "start": bar.start()}],
            })
    Path(name, "verdicts.json").write_text(json.dumps({"verdicts": records}))
    return len(records)


count = choose_everywhere("many")
program = Program("many")
timed(f"{count} choices: start", lambda: program.press("", "100 of 100 claims"))
timed(f"{count} choices: a verdict, with its pause", lambda: program.confirm(1))
timed(f"{count} choices: overview", lambda: program.press("c", "Fully covered by D1 ("))
timed(f"{count} choices: chart", program.quit)
assert Path("many/chart.md").read_text().count("relied on") == count

# Claim 50 still inherits from the withdrawn claims before it, so just half of the features drop out.
claims = Path("many/claims.txt")
claims.write_text(re.sub(r"^(Claim (?!50 )\d+)", r"\1 (withdrawn)", claims.read_text(), flags=re.MULTILINE))
program = Program("many")
timed("99 withdrawn: start", lambda: program.press("", "1 of 1 claim fully"))
timed("99 withdrawn: a verdict, with its pause", lambda: program.confirm(1))
timed("99 withdrawn: overview", lambda: program.press("c", "Withdrawn."))
timed("99 withdrawn: chart", program.quit)
chart = Path("many/chart.md").read_text()
assert chart.count("| Withdrawn |") == 99 and chart.count("relied on") == count // 2
assert program.saved_verdicts() == count + 2
