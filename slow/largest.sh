#!/bin/sh
# Runs test/largest.py with 50 contests on five million ballots, which takes 3 GB of memory.
# Usage: slow/largest.sh PROGRAM
set -e
PROGRAM=$(realpath "$1")
script=$(realpath "$(dirname "$0")/../test/largest.py")
folder=$(mktemp -d)
trap 'rm -rf "$folder"' EXIT
cd "$folder"
PROGRAM=$PROGRAM PORT=${PORT:-18080} DATA=data "$script" 50
