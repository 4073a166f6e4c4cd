#!/bin/sh
# Exports an account that has nearly the million records allowed, and a gigabyte of the largest
# ones, with 256 MB of memory. It takes a few minutes.
#
# usage: PROGRAM=/path/to/server PORT=7000 slow/full_account.sh
set -e
script=$(cd "$(dirname "$0")/../test" && pwd)/export.py
folder=$(mktemp -d)
trap 'rm -rf "$folder"' EXIT
cd "$folder"
STET_MEMORY=256M "$script" 999750 250
