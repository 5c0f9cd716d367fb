#!/bin/sh
# A program that asks for too low a min_tune_level is told why. Only the compiler gives the reason,
# so a test in Stet can't see it.
set -eu
mkdir -p tmp
program=tmp/refused_level.stet
trap 'rm -f "$program"' EXIT

for level in 0 8 63; do
  cat > "$program" <<END
import ../river_radar { Config }

fn main() { Console.print("{Config { min_tune_level: $level }.min_tune_level}") }
END
  if report=$(stet check "$program" 2>&1); then
    echo "a level of $level was accepted"
    exit 1
  fi

  echo "$report" | grep "min_tune_level has to be at least 64"
done
