#!/bin/sh
# README.md's example runs as it's shown, in a project of its own, and prints what README.md says.
set -eu
package=$PWD
project=$(mktemp -d)
trap 'rm -rf "$project"' EXIT

# Prints README.md's first block of code in this language.
block() {
  awk -v start="\`\`\`$1" 'inside && $0 == "```" { exit } inside; $0 == start { inside = 1 }' \
    "$package/README.md"
}

cd "$project"
stet new . tool empty
stet add "$package" boat/river_radar
block stet > src/main.stet
printed=$(stet run)
echo "$printed"
[ "$printed" = "to starboard: [0, 0, 0, 196, 0]" ]
[ "$printed" = "$(block text)" ]
