#!/bin/sh
# Tries the built program, $PROGRAM, from an empty folder.
set -eu

"$PROGRAM" --help | grep -q usage
