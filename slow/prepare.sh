#!/bin/sh
# Runs test/prepare.py on ten million positions, which make more sorted files than are merged at once.
# Set PROGRAM to the built program's whole path. It needs about 2 GB of temporary space.
set -eu

script="$(cd "$(dirname "$0")/../test" && pwd)/prepare.py"
folder=$(mktemp -d)
trap 'rm -r "$folder"' EXIT
cd "$folder"
python3 "$script" 460
