#!/bin/sh
# Fills one run to its limit of 1,000 attempts.
# Run it in an empty folder, with PROGRAM and PORT set.
set -e
"$(dirname "$0")/../test/large.py" 800
