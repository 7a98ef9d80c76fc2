#!/bin/sh
# Runs test/largest.py with nearly every alias at its largest, which takes 2 GB of disk.
# Give it the built server's full path in PROGRAM, and a free port in PORT.
set -e
script=$(cd "$(dirname "$0")/../test" && pwd)/largest.py
folder=$(mktemp -d)
trap 'tail -n 5 "$folder/server.log"; rm -rf "$folder"' EXIT
cd "$folder"
REPLACEMENTS=9990 LEAKS=10000 "$script"
