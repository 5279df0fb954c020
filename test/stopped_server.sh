#!/bin/sh
# A server that the build has stopped doesn't seem to run until the next sample.
set -eu
. "$(dirname "$0")/helpers"

cat > stop.sh <<'END'
(sleep 8 & echo $! > server.pid)
sleep 0.3
kill $(cat server.pid)
sleep 1
if kill -0 $(cat server.pid) 2>/dev/null; then echo "server won't stop"; exit 1; fi
echo stopped
END

expect_exit 0 "$PROGRAM" --every 5s sh stop.sh
echo stopped | diff - out
