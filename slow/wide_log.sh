#!/bin/sh
# Runs test/large_log.py on a fresh build, and goes on to incidents that have 300 causes each.
set -e
cd "$(dirname "$0")/.."
stet build
project=$PWD scratch=$(mktemp -d)
trap 'rm -rf "$scratch"' EXIT
cd "$scratch"
PROGRAM="$project/tmp/main" PORT="${PORT:-8099}" python3 "$project/test/large_log.py" --wide
