#!/bin/sh
# README.md's example runs just as it's shown, in a project of its own. Run this from the package's
# folder. It's here because `stet add` takes about a minute with a cold cache.
set -eu
package=$PWD
project=$(mktemp -d)
trap 'rm -rf "$project"' EXIT

cd "$project"
stet new . tool empty
stet add "$package" boat/river_radar
sed -n '/^```stet$/,/^```$/{/^```/!p}' "$package/README.md" > src/main.stet
printed=$(stet run)
echo "$printed"
[ "$printed" = "to starboard: [0, 0, 0, 196, 0]" ]
