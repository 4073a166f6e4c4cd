#!/bin/sh
# Exports an account that has nearly the million records allowed, and a gigabyte of the largest
# ones, with 256 MB of memory. Then another as large leaves for good, and a third exports a folder
# that has nearly all of its million records. A fourth exports a hundred of its thousand folders in
# turn. It takes several minutes.
#
# usage: PROGRAM=/path/to/server PORT=7000 slow/full_account.sh
set -e
scripts=$(cd "$(dirname "$0")/../test" && pwd)
folder=$(mktemp -d)
trap 'rm -rf "$folder"' EXIT
cd "$folder"
STET_MEMORY=256M "$scripts/export.py" 999750 250
rm -r data
"$scripts/large_leaving.py" 999749 250 65536
rm -r data
"$scripts/one_folder.py" 1000 998000
rm -r data
"$scripts/folder_by_folder.py" 1000
