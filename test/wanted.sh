#!/bin/sh
# Runs the example with large settings. It would take many minutes if each wait copied them.
set -eu
folder=$(mktemp -d)
trap 'rm -rf "$folder"' EXIT

stet build demo/wanted.stet -o "$folder/wanted"
output=$(timeout 10 "$folder/wanted") || { echo "the example failed, or took over 10 s"; exit 1; }
test "$output" = "kept 100000 items"
