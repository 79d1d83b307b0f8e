#!/bin/sh
# Runs README.md's example, and compares what it prints with demo/bulletin.txt.
set -e
demo=$(dirname "$0")/../demo

timeout 60 python3 -m http.server "$PORT" --bind 127.0.0.1 --directory "$demo" >/dev/null 2>&1 &
server=$!
trap 'kill $server' EXIT
for _ in $(seq 100); do
  python3 -c "import socket; socket.create_connection(('127.0.0.1', $PORT))" 2>/dev/null && break
  sleep 0.1
done

LEAGUE_URL=http://127.0.0.1:$PORT/league CUP_URL=http://127.0.0.1:$PORT/cup \
  "$PROGRAM" "$demo/rules.json" --today 2027-01-08 >bulletin.txt
diff "$demo/bulletin.txt" bulletin.txt
