#!/bin/sh
# Adds the package to a new program, as a user would. The program has to get all of the package's
# source, so that its proofs come too, and has to run README.md's examples.
set -eu

package=$PWD
work=$(mktemp -d)
trap 'rm -rf "$work"' EXIT

stet new "$work/program" tool empty
cd "$work/program"
stet add "$package" local/dimensioned

for file in $(cd "$package" && ls *.stet src/*.stet model/*.stet); do
  if [ ! -f "deps/local.dimensioned/$file" ]; then
    echo "stet add left out $file" >&2
    exit 1
  fi
done

for example in 1 2 3 4; do
  awk -v wanted="$example" '/^```/ { inside = /stet/ && ++seen == wanted; next } inside' \
    "$package/README.md" > src/main.stet
  stet run >> "$work/printed"
done

diff - "$work/printed" <<'END'
[40 m, 3 m/s]
[4 m, 3 m/s]
1 m^4/s^2
entry (0, 0) of the product would add m^2 (term 0) to m^2/s^2 (term 1)
1        2 s
3 rad/m  4 s rad/m
these dimensions conflict: (1, 1) is 1, (0, 1) is s, (0, 0) is 1, (1, 0) is s. The others would make the first s^2
[1 m, 4 m/s], with a misfit of 6
11.00
[m, m/s]
[1 m, 4 m/s], with a misfit of 6
3x3
END
