#!/bin/sh
# Runs the example in README.md. Its indented commands have to print just what its text blocks show.
set -eu

project=$(dirname "$0")/..
cp -R "$project/examples" .
ln -s "$PROGRAM" oldname

# run.sh checks the exit codes.
sed -n 's/^    \(\.\/oldname .*\)/\1 || true/p' "$project/README.md" | sh > printed 2>&1
[ -s printed ]
sed -n '/^```text$/,/^```$/p' "$project/README.md" | grep -v '^```' | diff - printed
