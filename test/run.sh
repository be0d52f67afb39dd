#!/bin/sh
# Runs the built program, $PROGRAM, with real checkers. It starts in an empty folder.
set -eu
example=$(dirname "$0")/../example

# Waits up to 30 s for a command to succeed.
wait_until() {
  for _ in $(seq 300); do
    if "$@"; then return; fi
    sleep 0.1
  done
  echo "this never came true: $*"
  exit 1
}

has_ended() { ! grep -qs '^State:.[^Z]' "/proc/$1/status"; }

expect_winners() {
  grep '"final"' out | LC_ALL=C sort > finals
  diff - finals <<'END'
{"type":"standings","board":"Huế","stage":"final","places":[{"player":"Lan","score":24,"run":"r1","verified":true},{"player":"Đức","score":24,"run":"r2","verified":true}]}
{"type":"standings","board":"daily","stage":"final","places":[{"player":"Lan","score":24,"run":"r1","verified":true}]}
END
}

# The example in README.md.
"$PROGRAM" --state plain --checker "$example/replay.py" < "$example/feed.jsonl" > out
expect_winners

# A checker that's killed by a signal on its first three calls, just after it says "invalid".
cat > flaky <<END
#!/bin/sh
echo >> calls
if [ \$(wc -l < calls) -le 3 ]; then echo invalid; kill -KILL \$\$; fi
exec "$example/replay.py"
END
chmod +x flaky
"$PROGRAM" --state crashes --checker ./flaky --helpers 1 < "$example/feed.jsonl" > out 2> err
expect_winners
[ "$(grep -c 'no verdict on run' err)" = 3 ]

# Killing the worker ends what its checker started, and the next worker finishes the job.
printf '#!/bin/sh\nsleep 60 &\necho $! > sleeper\nwait\n' > hanging
chmod +x hanging
"$PROGRAM" --state killed --checker ./hanging --helpers 1 < "$example/feed.jsonl" > out &
worker=$!
trap 'kill -KILL $worker 2> /dev/null || true' EXIT
wait_until test -s sleeper
kill -KILL $worker
wait $worker || true
trap - EXIT
wait_until has_ended "$(cat sleeper)"
"$PROGRAM" --state killed --checker "$example/replay.py" < /dev/null > out
expect_winners

# A banned bot's check is stopped with all that it started, even if that ignores SIGTERM or has left
# its group. What it prints as it's stopped is no verdict.
cat > stubborn <<'END'
#!/bin/sh
read -r run
case "$run" in *Lan*) [ -e "/proc/$(cat orphan)" ] || echo valid; exit ;; esac
trap 'echo invalid; exit 0' TERM
setsid --fork sh -c 'trap "" TERM; echo $$ > orphan; exec sleep 60'
sleep 60 &
wait
END
chmod +x stubborn
{
  echo '{"type":"open","board":"daily","prizes":1}'
  echo '{"type":"submit","run":"r1","player":"Bot","score":9,"boards":["daily"],"replay":""}'
  echo '{"type":"submit","run":"r2","player":"Lan","score":5,"boards":["daily"],"replay":""}'
  wait_until test -s orphan
  echo '{"type":"ban","ruling":"c1","player":"Bot"}'
  wait_until grep -qs '"run":"r2","verified":true' stopped.out
  echo '{"type":"ask","player":"Bot"}'
} | "$PROGRAM" --state stopped --checker ./stubborn --helpers 1 > stopped.out 2> err
grep -q '"run":"r1","score":9,"verdict":"unchecked"' stopped.out
[ "$(grep -c 'no verdict on run' err)" = 0 ]

# Input that can't be read isn't taken for input that has ended.
code=0
"$PROGRAM" --state unread --checker "$example/replay.py" < . > out 2> err || code=$?
[ "$code" = 1 ]
grep -q 'standard input' err

# A damaged journal is refused, rather than read as a shorter one.
printf 'XXXXXXXX' | dd of=plain/journal.0 bs=1 seek=200 conv=notrunc 2> /dev/null
code=0
"$PROGRAM" --state plain --checker "$example/replay.py" < /dev/null > out 2> err || code=$?
[ "$code" = 1 ]
[ ! -s out ]
grep -q damaged err
