#!/bin/sh
# Each example in README.md is a whole program, and prints what the comments beside its prints say.
set -eu
mkdir -p tmp
program=tmp/readme_example.stet
trap 'rm -f "$program"' EXIT

count=$(grep -c '^```stet$' README.md)
for number in $(seq "$count"); do
  # Inside this folder, the package has no scope before its name.
  awk -v wanted="$number" '/^```/ { inside = ($0 == "```stet" && ++seen == wanted); next } inside' \
    README.md | sed 's|^import plant/blocks|import blocks|' > "$program"

  shown=$(sed -n 's|.*Console\.print(.*)  // ||p' "$program")
  printed=$(stet run "$program")
  if [ "$printed" != "$shown" ]; then
    printf 'Example %s shows:\n%s\nbut prints:\n%s\n' "$number" "$shown" "$printed"
    exit 1
  fi
done
