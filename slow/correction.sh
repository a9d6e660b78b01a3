#!/bin/sh
# Checks that R takes under a second at 20,000 sentences. Run it on a machine that's otherwise idle.
set -e
cd "$(dirname "$0")/.."
project=$PWD
stet build
scratch=$(mktemp -d)
trap 'rm -rf "$scratch"' EXIT
cd "$scratch"
PROGRAM=$project/tmp/main "$project/test/large_correction.py" 1
