#!/bin/sh
# Builds the library for C, and runs the callers in hosts/c. It runs in the package's folder.
set -eu

stet build --lib c cascade.stet -o dist/c

compile() {
  program=$1
  shift
  cc -Wall -Wextra -Werror "$@" -iquote dist/c "hosts/c/$program.c" \
    dist/c/cascade_rt.c dist/c/libcascade.a -pthread -o "dist/$program"
}

# The sanitizer fails the run if anything leaks, or is freed twice.
compile tests -g -fsanitize=address dist/c/cascade_try.c
dist/tests

compile fan_page -g -fsanitize=address
dist/fan_page > dist/fan_page.out
diff hosts/c/fan_page.expected dist/fan_page.out

for timed in large unused_rules_each_call unused_rules_three_pages heirs; do
  compile "$timed" -O2
  "dist/$timed"
done
