#!/bin/sh
# Runs test/largest.py with 50 contests on five million ballots, which takes 3 GB of memory, then
# most_observers.py, which spends a minute hashing their passwords, and then most_samples.py, which
# enters half a million readings.
# Usage: slow/largest.sh PROGRAM
set -e
PROGRAM=$(realpath "$1")
project=$(realpath "$(dirname "$0")/..")
folder=$(mktemp -d)
trap 'rm -rf "$folder"' EXIT
cd "$folder"
export PROGRAM PORT="${PORT:-18080}" PYTHONPATH="$project/test"
DATA=data "$project/test/largest.py" 50
DATA=observers "$project/slow/most_observers.py"
DATA=samples "$project/slow/most_samples.py"
