#!/bin/sh
# Runs the example in README.md from another project, as a new user would. It has to print what
# the README shows.
set -e
package=$PWD
folder=$(mktemp -d)
trap 'rm -rf "$folder"' EXIT

# Prints the README's first block that's fenced as this language.
block() {
  awk -v fence="\`\`\`$1" '
    inside && $0 == "```" { exit }
    inside { print }
    $0 == fence { inside = 1 }
  ' "$package/README.md"
}

# The other scripts are writing in tmp/, so the package is added from a copy of just its source.
mkdir "$folder/pacing"
cp -R package.stet pacing.stet core "$folder/pacing"
cd "$folder"
stet new trials tool empty
cd trials
stet add ../pacing games/pacing
block stet >src/main.stet
stet run >printed.txt
block text | diff - printed.txt
