"""What the scripts here share. Each starts in an empty folder, and runs the built program."""
import json
import os
import subprocess
import time

project = os.path.dirname(os.path.dirname(os.path.abspath(__file__)))
example_feed = f"{project}/example/feed.jsonl"
example_checker = f"{project}/example/replay.py"


def line(**fields):
    return json.dumps(fields).encode() + b"\n"


def open_board(board, prizes):
    return line(type="open", board=board, prizes=prizes)


def raise_prizes(board, prizes):
    return line(type="raise", board=board, prizes=prizes)


def close(board):
    return line(type="close", board=board)


def submit(run, player, score, boards, replay=""):
    return line(type="submit", run=run, player=player, score=score, boards=boards, replay=replay)


def ban(ruling, player):
    return line(type="ban", ruling=ruling, player=player)


def strike(ruling, run):
    return line(type="strike", ruling=ruling, run=run)


def lift(ruling):
    return line(type="lift", ruling=ruling)


def ask(player):
    return line(type="ask", player=player)


def write_feed(lines, path="feed"):
    with open(path, "wb") as feed:
        feed.writelines(lines)
    return path


def write_checker(script, path="checker", shell="sh"):
    """Returns the checker's path. Its script finds the run that it's asked about in $run."""
    with open(path, "w") as checker:
        checker.write(f"#!/bin/{shell}\nread -r run\n{script}\n")
    os.chmod(path, 0o755)
    return os.path.abspath(path)


def start(checker, feed=None, helpers=2, stdout=subprocess.PIPE, **options):
    """Starts a worker on the file at `feed`, or else on a pipe. The options go to Popen."""
    command = [os.environ["PROGRAM"], "--state", "state", "--checker", checker]
    command += ["--helpers", str(helpers)]
    if feed is None:
        return subprocess.Popen(command, stdin=subprocess.PIPE, stdout=stdout, **options)

    source = os.open(feed, os.O_RDONLY)
    worker = subprocess.Popen(command, stdin=source, stdout=stdout, **options)
    os.close(source)
    return worker


def run(checker, feed=os.devnull, exit_code=0, **options):
    """Runs a worker to its end. Returns the lines of its output, and its log."""
    worker = start(checker, feed, stderr=subprocess.PIPE, **options)
    output, log = worker.communicate()
    assert worker.returncode == exit_code, (worker.returncode, log[-500:])
    return output.splitlines(), log.decode()


def is_standings(line):
    return line.startswith(b'{"type":"standings"')


def last_standings(output):
    """Returns each board's last standings. The earlier ones can be long, so they aren't parsed."""
    last = {line[: line.index(b',"stage":')]: line for line in output if is_standings(line)}
    return {standings["board"]: standings for standings in map(json.loads, last.values())}


def winners(output):
    """Returns the runs that won each board, all of which have to be final."""
    boards = last_standings(output)
    assert all(standings["stage"] == "final" for standings in boards.values()), boards
    return {name: [place["run"] for place in each["places"]] for name, each in boards.items()}


def expect_example_winners(output):
    assert sorted(line.decode() for line in output if b'"final"' in line) == [
        '{"type":"standings","board":"Huế","stage":"final","places":['
        '{"player":"Lan","score":24,"run":"r1","verified":true},'
        '{"player":"Đức","score":24,"run":"r2","verified":true}]}',
        '{"type":"standings","board":"daily","stage":"final","places":['
        '{"player":"Lan","score":24,"run":"r1","verified":true}]}',
    ], output


def wait_until(is_true):
    deadline = time.monotonic() + 30
    while not is_true():
        assert time.monotonic() < deadline, "this never came true"
        time.sleep(0.1)


def read_file(path):
    """Returns "" if there's no such file, or if it's in /proc and its process has gone."""
    try:
        with open(path) as file:
            return file.read()
    except (FileNotFoundError, ProcessLookupError):
        return ""
