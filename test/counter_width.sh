#!/bin/sh
# A program has to give ms_between a width from 1 to 32, or it doesn't compile.
set -eu
mkdir -p tmp
program=tmp/counter_width.stet
trap 'rm -f "$program"' EXIT

check() {
  cat > "$program" <<END
import blocks { ms_between }

pub fn elapsed_ms(earlier: u16, later: u16) -> u32 { ms_between($1) }
END
  stet check "$program" 2>&1
}

compiles() {
  report=$(check "$1") || { echo "ms_between($1) should compile: $report"; exit 1; }
}

is_refused() {
  if report=$(check "$1"); then echo "ms_between($1) shouldn't compile"; exit 1; fi
  case $report in
    *"error: $2:"*) ;;
    *) echo "ms_between($1) should be refused with $2: $report"; exit 1 ;;
  esac
}

compiles "earlier, later, 1"
compiles "earlier, later, width: 32"
is_refused "earlier, later" arg-count
is_refused "earlier, later, 0" literal-range
is_refused "earlier, later, 33" literal-range
is_refused "16, earlier, later" type-mismatch
