#!/bin/sh
# Each program in README.md prints what README.md says that it does.
set -eu
mkdir -p tmp
trap 'rm -f tmp/readme_*' EXIT

# A program is the block of code just before "It prints:", and its output is the one just after.
awk '
  /^It prints:$/ { count++; printf "%s", block > ("tmp/readme_" count ".stet"); is_output = 1 }
  /^```/ {
    is_inside = !is_inside
    if (is_inside) block = ""
    else if (is_output) { printf "%s", block > ("tmp/readme_" count ".txt"); is_output = 0 }
    next
  }
  is_inside { sub(/^import me\//, "import "); block = block $0 "\n" }
' README.md

for program in tmp/readme_*.stet; do
  stet run "$program" | diff "${program%.stet}.txt" -
done
