#!/bin/sh
# Builds the library and its C++ callers into dist/, and runs them. It runs in the package's folder.
set -eu

stet build --lib c foldflat.stet -o dist/c
cc -O2 -c dist/c/foldflat_rt.c -o dist/foldflat_rt.o
cc -O2 -c dist/c/foldflat_try.c -o dist/foldflat_try.o
for program in demo tests; do
  c++ -std=c++20 -O2 -Wall -Wextra -Werror -isystem dist/c "hosts/cpp/$program.cpp" \
    dist/foldflat_rt.o dist/foldflat_try.o dist/c/libfoldflat.a -pthread -o "dist/$program"
done

dist/demo > dist/demo.txt
diff hosts/cpp/demo.expected dist/demo.txt
dist/tests
