#!/bin/sh
# Builds the library for C, and runs the C programs against it. It runs in the package's folder.
set -eu

stet build --lib c cocoa.stet -o dist/c

build() {
  cc -O2 -Wall -Wextra -Werror -iquote dist/c "hosts/c/$1.c" dist/c/libcocoa.a -pthread -lm -o "dist/$1"
}

build tests
dist/tests

build temper
dist/temper examples/tempering.scheme > dist/tempering.txt
grep -qx "Conserved: +1 melt +1 alpha +1 beta' +1 beta_V +1 beta_VI" dist/tempering.txt
grep -Eq '^ +80 +18.0 .* 0.97630 .* ripen_alpha$' dist/tempering.txt
grep -qx 'The fat began at 1 and ended at 1.0000000000.' dist/tempering.txt

# The solver's decay, e^(-t / 80), has to be 1 / e = 0.36788 at the end.
printf 'form a, b\ndecay: a -> b at a / 80\n' > dist/decay.scheme
dist/temper dist/decay.scheme | grep -Eq '^ +80 +18.0 +0.36788 '

# Tempering starts at 45 degrees, where this switch's exponential is too large for a double.
printf 'form melt, alpha\nfreeze: melt -> alpha at 0.2 * melt / (1 + exp((T - 23.3) / 0.02))\n' \
  > dist/switch.scheme
dist/temper dist/switch.scheme | grep -Eq '^ +80 +18.0 +0.00140 +0.99860 '

# The seeds melt away, through every size that a double has, and their switch goes off as they do.
printf 'form alpha, melt, beta\nmelting: alpha -> melt at 20 * alpha\n%s\n' \
  'seeded: melt -> beta at 0.1 * melt / (1 + (0.01 / max(alpha, 0))^4)' > dist/seeds.scheme
dist/temper dist/seeds.scheme | grep -Eq '^ +80 +18.0 +0.00000 +0.98209 +0.01791 '

# Above 23.3 degrees, a clamp holds what's under this root at 0.
printf 'form melt, alpha\nfreeze: melt -> alpha at %s\n' \
  '0.2 * melt * sqrt(max(23.3 - T, 0) / (T + 273.15))' > dist/clamp.scheme
dist/temper dist/clamp.scheme | grep -Eq '^ +80 +18.0 +0.44249 +0.55751 '

# This rate carries on after the melt is gone, unless that's marked. Then it stops.
freeze='freeze: melt -> alpha at 0.02 * (1 + melt)'
printf 'form melt, alpha\n%s\n' "$freeze" > dist/out.scheme
dist/temper dist/out.scheme | grep -Eq '^ +80 +18.0 +-0.59621 .* freeze$'
printf 'form melt runs out, alpha\n%s\n' "$freeze" > dist/out.scheme
dist/temper dist/out.scheme > dist/out.txt
grep -Eq '^ +80 +18.0 +-?0.00000 +1.00000$' dist/out.txt
grep -qx 'The fat began at 1 and ended at 1.0000000000.' dist/out.txt

printf 'form melt, alpha\nparameter k = 0.02\nfreeze: melt -> alpha at k * melt\n' > dist/fit.scheme
dist/temper dist/fit.scheme > dist/fit.txt
grep -Eq '^ +80 +18.0 +0.20190 ' dist/fit.txt
test "$(tail -n 2 dist/fit.txt)" = "Final melt, by k: -16.1517
Final alpha, by k: 16.1517"

dist/temper dist/fit.scheme k=0.01 > dist/fit.txt
grep -Eq '^ +80 +18.0 +0.44933 ' dist/fit.txt
test "$(tail -n 2 dist/fit.txt)" = "Final melt, by k: -35.9463
Final alpha, by k: 35.9463"

for settings in j=1 kk=1 =1 k k= k=fast k=0,01 k=nan k=inf k=1e400 k=1e-400 'k=1 k=2'; do
  status=0
  dist/temper dist/fit.scheme $settings > dist/fit.txt 2> dist/refusal.txt || status=$?
  test "$status" = 2
  test ! -s dist/fit.txt
  grep -q "^${settings#* }: " dist/refusal.txt
done

# In a scheme that isn't linear, each derivative agrees with a finite difference to within 1%.
cat > dist/ripen.scheme <<END
form melt, alpha, beta
parameter k = 0.002, Tm = 27, n = 1.5
freeze: melt -> alpha at k * max(Tm - T, 0)^n * melt
ripen: alpha -> beta at 0.1 * alpha^n * (0.2 + beta)
END
final_beta() { dist/temper dist/ripen.scheme "$1" | awk '$1 == 80 { print $5 }'; }
expect_slope() {
  slope=$(dist/temper dist/ripen.scheme | sed -n "s/^Final beta, by $1: //p")
  ratio="($(final_beta "$1=$3") - $(final_beta "$1=$2")) / ($3 - $2) / $slope"
  awk "BEGIN { exit !(0.99 < $ratio && $ratio < 1.01) }"
}
expect_slope k 0.0019 0.0021
expect_slope Tm 26.9 27.1
expect_slope n 1.45 1.55

# An infinite slope by a parameter is reported, after the table.
printf 'form a, b\nparameter k = 0\nroot: a -> b at sqrt(k) * a\n' > dist/root.scheme
status=0
dist/temper dist/root.scheme > dist/fit.txt 2> dist/refusal.txt || status=$?
test "$status" = 1
grep -Eq '^ +80 +18.0 +1.00000 ' dist/fit.txt
grep -qx 'At minute 0.01, the net rate of a has no finite derivative by k.' dist/refusal.txt

printf 'form a, b\nleak: a -> 2 b at 1\n' > dist/leak.scheme
status=0
dist/temper dist/leak.scheme 2> dist/leak.txt || status=$?
test "$status" = 1
grep -qx 'dist/leak.scheme:2:1: leak creates fat: it consumes 1 and produces 2' dist/leak.txt

# A table that couldn't be written isn't a success.
status=0
dist/temper examples/tempering.scheme >&- 2> dist/closed.txt || status=$?
test "$status" = 1
