#!/bin/sh
# Runs test/flood.py for the longest storm, on a free port. It takes about a minute.
set -eu
cd "$(dirname "$0")/.."
project=$PWD
stet build
folder=$(mktemp -d)
trap 'rm -rf "$folder"' EXIT
cd "$folder"
port=$(python3 -c 'import socket; s = socket.create_server(("127.0.0.1", 0)); print(s.getsockname()[1])')
DAYS=31 PORT=$port PROGRAM="$project/tmp/main" "$project/test/flood.py"
