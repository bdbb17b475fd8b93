#!/bin/sh
# Runs test/largest.py with 50 contests on five million ballots, then most_observers.py, which spends
# a minute hashing their passwords, most_samples.py, which enters half a million readings, and
# longest_queue.py. The memory settings are the ones that README.md gives.
# Usage: slow/largest.sh PROGRAM
set -e
PROGRAM=$(realpath "$1")
project=$(realpath "$(dirname "$0")/..")
folder=$(mktemp -d)
trap 'rm -rf "$folder"' EXIT
cd "$folder"
export PROGRAM PORT="${PORT:-18080}" PYTHONPATH="$project/test"
STET_MEMORY=4G DATA=data "$project/test/largest.py" 50
DATA=observers "$project/slow/most_observers.py"
STET_MEMORY=8G DATA=samples "$project/slow/most_samples.py"
STET_MEMORY=8G DATA=queue "$project/slow/longest_queue.py"
