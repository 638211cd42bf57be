#!/bin/sh
# Adds the package to a new program, as a user would, and runs the demo there. That can fail when all
# the tests pass, as it does if a module imports another by a path from the project's root. Run this
# from the package's folder. It takes minutes if nothing is cached.
set -e

package=$(pwd)
work=$(mktemp -d)
trap 'rm -rf "$work"' EXIT

stet new "$work/program" tool empty
cd "$work/program"
stet add "$package" local/gridpoints
sed 's|^import gridpoints|import local/gridpoints|' "$package/demo/main.stet" > src/main.stet
stet run src/main.stet | grep '^2499543 trees fit'
