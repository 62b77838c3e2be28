#!/bin/sh
# The built program prints its help.
set -eu

"$PROGRAM" --help | grep -q usage
