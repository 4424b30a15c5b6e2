#!/bin/sh
# Builds the library for C, and runs the C tests and the small caller. It runs in the package's folder.
set -eu

stet build --lib c aliquot.stet -o dist/c
compile() {
  cc -O1 -Wall -Wextra -Werror -iquote dist/c "hosts/c/$1.c" dist/c/libaliquot.a -pthread -o "dist/$1"
}

compile tests
dist/tests

# One of the sample papers is unclear, so the caller exits with 1.
compile leases
status=0
dist/leases < hosts/c/papers.txt > dist/report.txt || status=$?
test "$status" -eq 1
diff hosts/c/report.txt dist/report.txt

compile forties
dist/forties

compile large
dist/large
