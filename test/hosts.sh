#!/bin/sh
# Builds the library for C, and runs the C tests and the small caller. It runs in the package's folder.
set -eu

stet build --lib c aliquot.stet -o dist/c
compile() {
  cc -O1 -Wall -Wextra -Werror -iquote dist/c "$1" dist/c/libaliquot.a -pthread -o "dist/$(basename "$1" .c)"
}

compile hosts/c/tests.c
dist/tests

# One of the sample papers is unclear, so the caller exits with 1.
compile hosts/c/leases.c
status=0
dist/leases < hosts/c/papers.txt > dist/report.txt || status=$?
test "$status" -eq 1
diff hosts/c/report.txt dist/report.txt

# README.md's example prints what it shows.
readme_block() {
  sed -n '/^```'"$1"'$/,/^```$/p' README.md | grep -v '^```'
}
readme_block c > dist/example.c
compile dist/example.c
dist/example > dist/example.txt
readme_block text | diff - dist/example.txt

compile hosts/c/forties.c
dist/forties

compile hosts/c/large.c
dist/large
