#!/bin/sh
# Builds the library for C, and runs the callers in hosts/c. It runs in the package's folder.
set -eu

# Prints README.md's block of code in this language.
readme_block() {
  sed -n '/^```'"$1"'$/,/^```$/p' README.md | sed '1d;$d'
}

# README.md's first program has to run as it's shown. Its commands also build the library.
readme_block c | diff - hosts/c/first_page.c
readme_block sh | sh -e
dist/first_page > dist/first_page.out
readme_block text | diff - dist/first_page.out

compile() {
  program=$1
  shift
  cc -Wall -Wextra -Werror "$@" -iquote dist/c "hosts/c/$program.c" \
    dist/c/cascade_rt.c dist/c/libcascade.a -pthread -o "dist/$program"
}

# The sanitizer fails the run if anything leaks, or is freed twice.
compile tests -g -fsanitize=address dist/c/cascade_try.c
dist/tests

compile first_page -g -fsanitize=address
dist/first_page

compile fan_page -g -fsanitize=address
dist/fan_page > dist/fan_page.out
diff hosts/c/fan_page.expected dist/fan_page.out

for timed in large unused_rules_each_call unused_rules_three_pages heirs; do
  compile "$timed" -O2
  "dist/$timed"
done
