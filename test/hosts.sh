#!/bin/sh
# Builds the library for C, and runs its C tests and README.md's example. It runs in the package's
# folder.
set -eu

stet build --lib c cocoa.stet -o dist/c

build() {
  cc -O2 -Wall -Wextra -Werror -iquote dist/c "$1" dist/c/libcocoa.a -pthread -lm -o "$2"
}

build hosts/c/tests.c dist/tests
dist/tests

# Prints README.md's first fenced block in this language.
first_block() { awk -v fence="\`\`\`$1" '$0 == fence { on = 1; next } on && /^```/ { exit } on' README.md; }

build examples/freeze.c dist/freeze
dist/freeze > dist/freeze.txt
first_block c | diff - examples/freeze.c
first_block text | diff - dist/freeze.txt
