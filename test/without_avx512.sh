#!/bin/sh
# A processor with AVX-512 never runs the code for AVX2, which is what most game masters' will. So
# this builds both programs without AVX-512, and holds them to the same heights and files.
set -eu

if ! grep -qs avx512f /proc/cpuinfo; then
  echo "no AVX-512 was found here, so the other scripts already run without it" > "$SKIP_FILE"
  exit 0
fi

built=$PWD
project=$(cd "$(dirname "$0")/.." && pwd)
(
  cd "$project"
  stet build src/main.stet --no-avx512 -o "$built/island"
  stet build src/exact/main.stet --no-avx512 -o "$built/exact"
)

./exact
PROGRAM=$built/island sh "$project/test/same_files.sh"
