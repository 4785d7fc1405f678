#!/bin/sh
# full_size.sh PROGRAM [PORT]
#
# Runs test/run.py with as many homes as the server allows.
set -e
script=$(realpath "$(dirname "$0")/../test/run.py")
program=$(realpath "$1")
folder=$(mktemp -d)
trap 'rm -rf "$folder"' EXIT
cd "$folder"
PROGRAM=$program PORT=${2:-7391} "$script" 5000
