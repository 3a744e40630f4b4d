#!/bin/sh
# Builds the library and its C++ callers into dist/, and runs them. It runs in the package's folder.
set -eu

stet build --lib c foldflat.stet -o dist/c
cc -O2 -c dist/c/foldflat_rt.c -o dist/foldflat_rt.o
cc -O2 -c dist/c/foldflat_try.c -o dist/foldflat_try.o

# README.md has one block of C++, and one of text, which is what that prints.
readme_block() { sed -n "/^\`\`\`$1\$/,/^\`\`\`\$/p" README.md | sed '1d;$d'; }
readme_block cpp > dist/app.cpp
readme_block text > dist/app.expected

for source in dist/app.cpp hosts/cpp/demo.cpp hosts/cpp/tests.cpp; do
  c++ -std=c++20 -O2 -Wall -Wextra -Werror -Ihosts/cpp -isystem dist/c "$source" \
    dist/foldflat_rt.o dist/foldflat_try.o dist/c/libfoldflat.a -pthread \
    -o "dist/$(basename "$source" .cpp)"
done

dist/app > dist/app.txt
diff dist/app.expected dist/app.txt
dist/demo > dist/demo.txt
diff hosts/cpp/demo.expected dist/demo.txt
dist/tests
