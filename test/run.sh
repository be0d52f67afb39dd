#!/bin/sh
# Runs the built program, $PROGRAM, in an empty folder.
set -eu

echo '{"type":"open","board":"daily","prizes":1}' | "$PROGRAM" --state state --checker false > out
diff - out <<'END'
{"type":"accepted","line":1}
{"type":"standings","board":"daily","stage":"open","places":[]}
END
