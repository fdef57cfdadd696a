#!/bin/sh
# Builds the library for C++, and runs the C++ callers. It runs in the package's folder.
set -eu

stet build --lib c prompter.stet -o dist/c
(cd dist/c && cc -O2 -DSTET_HIDES_NOTHING -c prompter_rt.c prompter_try.c)

build() {
  c++ -std=c++17 -O2 -Wall -Wextra -Werror -Idist/c "hosts/cpp/$1.cpp" \
    dist/c/*.o dist/c/libprompter.a -pthread -o "dist/$1"
}

build tests
dist/tests

build demo
dist/demo | diff hosts/cpp/demo.expected -
