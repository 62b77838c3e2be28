#!/bin/sh
# The comparison is a program of its own so that a thorough run optimizes it as it does the command.
# A script in Stet is never optimized, and would run the vector code a lane at a time.
set -eu

"$BIN/exact"
