#!/bin/sh
# Follows README.md as a new user would: adds the package to an empty project, runs the first
# example there, and compares what it prints with what's shown. Run it from the package's top.
# It takes about a minute, since adding the package proves its claims.
set -eu
package=$PWD
project=$(mktemp -d)
trap 'rm -rf "$project"' EXIT

# Prints README.md's first block in a language.
block() {
  awk -v start="\`\`\`$1" 'inside && $0 == "```" { exit } inside; $0 == start { inside = 1 }' \
    "$package/README.md"
}

cd "$project"
mkdir src
cp "$package/package.stet" .
block stet > src/main.stet
block text > shown
test -s shown

# Adding the package fails until it has its grant, so the run below is what shows that it worked.
stet add "$package" desk/laytime || true
echo '  may use tasks' >> package.stet
stet run src/main.stet > printed
diff shown printed
