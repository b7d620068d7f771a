#!/bin/sh
# Builds the library for C, and runs the C programs against it. It runs in the package's folder.
set -eu

stet build --lib c cocoa.stet -o dist/c

build() {
  cc -O2 -Wall -Wextra -Werror -iquote dist/c "hosts/c/$1.c" dist/c/libcocoa.a -pthread -lm -o "dist/$1"
}

build tests
dist/tests

build temper
dist/temper examples/tempering.scheme > dist/tempering.txt
grep -qx "Conserved: +1 melt +1 alpha +1 beta' +1 beta_V +1 beta_VI" dist/tempering.txt
grep -Eq '^ +80 +18.0 .* 0.97542 .* ripen_alpha$' dist/tempering.txt
grep -qx 'The fat began at 1 and ended at 1.0000000000.' dist/tempering.txt

# The solver's decay, e^(-t / 80), has to be close to 1 / e = 0.36788 at the end.
printf 'form a, b\ndecay: a -> b at a / 80\n' > dist/decay.scheme
dist/temper dist/decay.scheme | grep -Eq '^ +80 +18.0 +0.3679[0-9] '

# Tempering starts at 45 degrees, where this switch's exponential is too large for a double.
printf 'form melt, alpha\nfreeze: melt -> alpha at 0.2 * melt / (1 + exp((T - 23.3) / 0.02))\n' \
  > dist/switch.scheme
dist/temper dist/switch.scheme | grep -Eq '^ +80 +18.0 +0.00141 +0.99859 '

# The seeds melt away, through every size that a double has, and their switch goes off as they do.
printf 'form alpha, melt, beta\nmelting: alpha -> melt at 20 * alpha\n%s\n' \
  'seeded: melt -> beta at 0.1 * melt / (1 + (0.01 / max(alpha, 0))^4)' > dist/seeds.scheme
dist/temper dist/seeds.scheme | grep -Eq '^ +80 +18.0 +0.00000 +0.98031 +0.01969 '

# Above 23.3 degrees, a clamp holds what's under this root at 0.
printf 'form melt, alpha\nfreeze: melt -> alpha at %s\n' \
  '0.2 * melt * sqrt(max(23.3 - T, 0) / (T + 273.15))' > dist/clamp.scheme
dist/temper dist/clamp.scheme | grep -Eq '^ +80 +18.0 +0.44247 +0.55753 '

printf 'form a, b\nleak: a -> 2 b at 1\n' > dist/leak.scheme
status=0
dist/temper dist/leak.scheme 2> dist/leak.txt || status=$?
test "$status" = 1
grep -qx 'dist/leak.scheme:2:1: leak creates fat: it consumes 1 and produces 2' dist/leak.txt

# A table that couldn't be written isn't a success.
status=0
dist/temper examples/tempering.scheme >&- 2> dist/closed.txt || status=$?
test "$status" = 1
