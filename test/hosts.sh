#!/bin/sh
# Builds the library for C++, and runs the C++ callers. It runs in the package's folder.
set -eu

stet build --lib c prompter.stet -o dist/c
(cd dist/c && cc -O2 -DSTET_HIDES_NOTHING -c prompter_rt.c prompter_try.c)

build() {
  c++ -std=c++17 -O2 -Wall -Wextra -Werror -Idist/c -Ihosts/cpp "$1" \
    dist/c/*.o dist/c/libprompter.a -pthread -o "dist/$(basename "$1" .cpp)"
}

build hosts/cpp/tests.cpp
dist/tests

build hosts/cpp/demo.cpp
dist/demo | diff hosts/cpp/demo.expected -

# Prints the first block of README.md that's in a language.
readme_block() {
  awk -v fence='```' -v language="$1" \
    'inside && $0 == fence { exit } inside; $0 == fence language { inside = 1 }' README.md
}

readme_block cpp > dist/walk.cpp
build dist/walk.cpp
dist/walk > dist/walk.txt
readme_block text | diff - dist/walk.txt
