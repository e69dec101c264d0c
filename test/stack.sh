#!/bin/sh
# Checks that `update` and `blit` need under 32 KB of stack. The figure is the compiler's, for the
# deepest calls that they can make on any processor.
set -e

stet build tests/stack_use.stet --lib c -o tmp/stack_use
bytes=$(awk '$2 == "stack_use_stet_own_stack" { print $3 }' tmp/stack_use/stack_use.h)
echo "$bytes bytes of stack"
test "$bytes" -lt 32768

# A tile's two buffers have 16 KB, so any less means that the copies weren't counted.
test "$bytes" -gt 16384
