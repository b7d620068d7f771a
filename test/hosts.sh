#!/bin/sh
# Builds the library for C, and runs its C tests. It runs in the package's folder.
set -eu

stet build --lib c cocoa.stet -o dist/c
cc -O2 -Wall -Wextra -Werror -iquote dist/c hosts/c/tests.c dist/c/libcocoa.a -pthread -lm -o dist/tests
dist/tests
