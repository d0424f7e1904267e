#!/bin/sh
# Runs test/largest.py with 1,182,000 pins in one reconstruction, which takes about 20 minutes.
# Usage: slow/full_size.sh PROGRAM [PORT]
set -e
script=$(realpath "$(dirname "$0")/../test/largest.py")
program=$(realpath "$1")
folder=$(mktemp -d)
trap 'rm -rf "$folder"' EXIT
cd "$folder"
PROGRAM=$program PORT=${2:-8099} FULL_FRAGMENTS=985 "$script"
