#!/bin/sh
# Runs test/loads.py at full size, and checks the times. It takes a few minutes and 5 GB of disk.
# Run it on a quiet machine, after `stet build`.
set -eu
project=$(cd "$(dirname "$0")/.." && pwd)
folder=$(mktemp -d)
trap 'rm -rf "$folder"' EXIT
cd "$folder"
PROGRAM="$project/tmp/main" "$project/test/loads.py" full
