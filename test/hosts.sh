#!/bin/sh
# Builds the library for C, and runs the C tests against it. It runs in the package's folder.
set -eu

stet build --lib c aliquot.stet -o dist/c
compile() {
  cc -O1 -Wall -Wextra -Werror -iquote dist/c "hosts/c/$1.c" dist/c/libaliquot.a -pthread -o "dist/$1"
}

compile tests
dist/tests
