#!/bin/sh
# Builds and runs tools/every_aim. That takes about half a minute on four cores.
set -eu
cd "$(dirname "$0")/../.."
folder=$(mktemp -d)
trap 'rm -rf "$folder"' EXIT
stet build tools/every_aim/main.stet -o "$folder/every_aim"
"$folder/every_aim"
