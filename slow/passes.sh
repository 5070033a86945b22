#!/bin/sh
# Counts the passes for 50 million files. Give it the built program's whole path in $PROGRAM.
set -eu

script=$(cd "$(dirname "$0")/../test" && pwd)/passes.sh
folder=$(mktemp -d)
trap 'rm -rf "$folder"' EXIT
cd "$folder"
sh "$script" huge
