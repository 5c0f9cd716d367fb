#!/bin/sh
# README.md's example prints what README.md says. It imports the package by its path here, and
# slow/readme_project.sh runs it unchanged.
set -eu
mkdir -p tmp
program=tmp/readme_example.stet
trap 'rm -f "$program"' EXIT

# Prints README.md's block of code in this language.
block() { sed -n '/^```'"$1"'$/,/^```$/{/^```/!p}' README.md; }

block stet | sed 's|boat/river_radar/|../|; s|boat/|../|' > "$program"
printed=$(stet run "$program")
echo "$printed"
[ "$printed" = "to starboard: [0, 0, 0, 196, 0]" ]
[ "$printed" = "$(block text)" ]
