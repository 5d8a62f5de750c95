#!/usr/bin/env python3
"""Types into the built program, $PROGRAM, on a pseudo-terminal, and checks the record it saves."""
import fcntl
import hashlib
import json
import os
import pty
import select
import signal
import struct
import subprocess
import termios
import time
from fractions import Fraction


def run(folder, first_screen, keys):
    """Types the keys once the program shows `first_screen`, and returns the lines of its record."""
    keyboard, terminal = pty.openpty()
    fcntl.ioctl(terminal, termios.TIOCSWINSZ, struct.pack("4H", 24, 80, 0, 0))
    mode = termios.tcgetattr(keyboard)
    started = time.monotonic()
    program = subprocess.Popen([os.environ["PROGRAM"], folder], stdin=terminal, stdout=terminal)
    os.close(terminal)

    def read():
        assert select.select([keyboard], [], [], 120)[0], "the program has stopped drawing"
        try:
            return os.read(keyboard, 65536)
        except OSError:
            return b""  # On Linux, this is how a read says that the program has ended.

    try:
        screen = b""
        while first_screen.encode() not in screen:
            output = read()
            assert output, screen
            screen += output
        opened = time.monotonic()
        os.write(keyboard, keys.encode())
        while read():
            pass
        assert program.wait() == 0
    finally:
        program.kill()

    assert termios.tcgetattr(keyboard) == mode, "the terminal wasn't put back"
    print(f"{folder}: {opened - started:.2f} s to open, {time.monotonic() - opened:.2f} s of keys")
    with open(f"{folder}/record.txt") as file:
        return [" ".join(line.split()) for line in file]


def fingerprint(folder):
    with open(f"{folder}/journal.jsonl", "rb") as file:
        return hashlib.sha256(file.read()).hexdigest()


def small_count():
    """The example in README.md."""
    setup = "Harbor Works\r6\r2\rShop Floor\rOffice\t\r"
    record = run("harbor", "New count", setup + "1121xd\r1122xd\r1\r2\rfy\rq")
    assert record[1].startswith("FINAL"), record
    assert "5 valid + 1 invalid + 0 unsettled = 6 in the box" in record, record
    assert "1 Shop Floor 3 1" in record and "2 Office 2 1" in record, record
    assert record[-1] == fingerprint("harbor"), record

    # A new count in that folder keeps the final record.
    with open("harbor/record.txt", "rb") as file:
        declared = file.read()
    os.remove("harbor/journal.jsonl")
    assert run("harbor", "New count", setup + "qy")[1].startswith("PROVISIONAL")
    with open("harbor/record-1.txt", "rb") as file:
        assert file.read() == declared


def from_a_shell(folder, steps):
    """Starts the program as a shell's job. Each step is keys or a signal, and what follows."""
    keyboard, terminal = pty.openpty()
    fcntl.ioctl(terminal, termios.TIOCSWINSZ, struct.pack("4H", 24, 80, 0, 0))
    shell = subprocess.Popen(
        ["sh", "-mc", '"$PROGRAM" "$0"; echo "left with $?"', folder],
        stdin=terminal, stdout=terminal, stderr=terminal, start_new_session=True,
        preexec_fn=lambda: fcntl.ioctl(0, termios.TIOCSCTTY, 0),
    )
    try:
        for keys, expected in steps:
            if isinstance(keys, signal.Signals):
                os.killpg(os.tcgetpgrp(keyboard), keys)
            else:
                os.write(keyboard, keys.encode())
            screen = b""
            while expected.encode() not in screen:
                assert b"left with" not in screen, (keys, screen[-200:])
                assert select.select([keyboard], [], [], 120)[0], (keys, screen[-200:])
                screen += os.read(keyboard, 65536)
    finally:
        os.close(keyboard)  # This hangs up on whatever is left.
        os.close(terminal)
        shell.wait()


def ctrl_z():
    """Only a real shell shows whether the program has been suspended."""
    from_a_shell("undo", [
        ("", "New count"),
        ("Harbor\x1a Works\r5\r2\rShop Floor\rOffice\t\r", "First pass"),
        ("11\x1a22", "from ballot 3."),
        ("\x1a\x1b", "Key what the paper says."),
        ("122\r11122\r\x1ac1\rSam\x1a\t\r", "No candidates have been entered for Office."),
        ("q", "left with 0"),
    ])

    # While a count is being opened or its record saved, the terminal makes Ctrl-Z a signal.
    from_a_shell("undo", [("", "PROVISIONAL"), (signal.SIGTSTP, ""), ("q", "left with 0")])


def largest_count():
    """The fullest box and the most seats, with 20 doubtful ballots left to rule on."""
    box, lists, doubtful = 999_999, 12, 20
    names = ",".join(f'"List {number + 1}"' for number in range(lists))
    votes = [0] * lists
    os.mkdir("largest")
    with open("largest/journal.jsonl", "w") as file:
        file.write(f'{{"title":"Largest","box":{box},"seats":999,"lists":[{names}]}}\n')
        for ballot in range(1, box + 1):
            mark = '"doubtful"'
            if ballot > doubtful:
                chosen = int((ballot / (box + 1)) ** 2 * lists)
                votes[chosen] += 1
                mark = f'{{"vote":{chosen + 1}}}'
            for step in ("first_pass", "second_pass"):
                file.write(f'{{"key":{{"ballot":{ballot},"step":"{step}","mark":{mark}}}}}\n')

    record = run("largest", "Committee", "12" * doubtful + "\rfy\rq")
    votes[11] += doubtful
    quotients = [(Fraction(votes[at], by), at) for at in range(lists) for by in range(1, 1000)]
    winners = [at for _, at in sorted(quotients, reverse=True)[:999]]
    assert record[1].startswith("FINAL"), record[:20]
    assert record[-1] == fingerprint("largest"), record[-3:]
    for at in range(lists):
        assert f"{at + 1} List {at + 1} {votes[at]} {winners.count(at)}" in record, record[:20]

    # The table has each winning quotient and then each list's best that lost, highest first.
    won = [(at, by) for at in range(lists) for by in range(1, winners.count(at) + 1)]
    lost = [(at, winners.count(at) + 1) for at in range(lists)]
    expected = []
    for places in (won, lost):
        for at, by in sorted(places, key=lambda place: -Fraction(votes[place[0]], place[1])):
            seat = len(expected) + 1 if places is won else "-"
            whole, rest = divmod(Fraction(votes[at], by), 1)
            exactly = " ".join(str(part) for part in (whole, rest) if part)
            expected.append(f"{seat} {at + 1} List {at + 1} {votes[at]} / {by} {exactly}")
    start = record.index("Seat List Division Exactly") + 1
    table = record[start:record.index("", start)]
    assert table == expected, [row for row in zip(table, expected) if row[0] != row[1]][:5]
    return votes


def largest_council(votes):
    """The same count, with 1,000 candidates on each list and a minimum of 900."""
    def is_marked(at, place):
        return place > 1000 - 40 * at

    def label(at, place):
        return f"Zoë {at + 1}.{place}" + "*" * is_marked(at, place)

    os.mkdir("council")
    with open("largest/journal.jsonl") as declared, open("council/journal.jsonl", "w") as file:
        file.writelines(line for line in declared if "declare_final" not in line)
        for at in range(len(votes)):
            candidates = [
                {"name": label(at, place).rstrip("*"), "is_marked": is_marked(at, place)}
                for place in range(1, 1001)
            ]
            nomination = {"list": at + 1, "candidates": candidates}
            print(json.dumps({"set_candidates": nomination}), file=file)

    record = run("council", "PROVISIONAL", "m900\rfy\rq")
    assert record[1].startswith("FINAL") and record[-1] == fingerprint("council"), record[:20]

    people = [(at, place) for at in range(len(votes)) for place in range(1, 1001)]
    ranked = sorted(people, key=lambda person: -Fraction(votes[person[0]], person[1]))
    winners, losers = ranked[:999], ranked[999:]
    leaving = [person for person in winners if not is_marked(*person)][999 - 900:]
    elected = set(winners) - set(leaving)
    waiting = [[] for _ in votes]
    for at, place in losers:
        if is_marked(at, place):
            waiting[at].append((at, place))
    for at, _ in leaving + losers:
        if len(elected) < 999 and waiting[at]:
            elected.add(waiting[at].pop(0))

    def names_under(title):
        start = record.index(title)
        return [line for line in record[start:record.index("", start)] if line.startswith("Zoë")]

    assert names_under("Elected") == [label(*one) for one in people if one in elected]
    assert names_under("Stand-ins") == [label(*one) for one in people if one not in elected]
    assert "The minimum is met." in record and "Vacant seats: 0" in record


def largest_slip():
    """The fullest box, with a paper skipped near its end, so that the whole box is searched."""
    box, skipped = 999_999, 999_995
    first = [ballot % 3 + 1 for ballot in range(1, box + 1)]
    second = first[:skipped - 1] + first[skipped:] + [first[-1]]
    os.mkdir("slip")
    with open("slip/journal.jsonl", "w") as file:
        file.write(f'{{"title":"Slip","box":{box},"seats":15,"lists":["A","B","C"]}}\n')
        for step, lists in (("first_pass", first), ("second_pass", second)):
            for ballot, chosen in enumerate(lists, 1):
                mark = f'{{"vote":{chosen}}}'
                file.write(f'{{"key":{{"ballot":{ballot},"step":"{step}","mark":{mark}}}}}\n')

    warning = "The passes may be out of step from ballot 999995 to ballot 999998."
    record = run("slip", warning, "111qy")
    assert "999998 valid + 0 invalid + 1 unsettled = 999999 in the box" in record, record[:20]
    assert not any("out of step" in line for line in record), record


small_count()
ctrl_z()
largest_council(largest_count())
largest_slip()
