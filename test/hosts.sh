#!/bin/sh
set -e
# Builds the library, and then builds and runs its C++ callers.

stet build --lib c fresco.stet -o dist/c
for program in workstation tests; do
  c++ -std=c++20 -O2 -Wall -Wextra -Werror -fvisibility=hidden -iquote dist/c \
    "hosts/cpp/$program.cpp" dist/c/libfresco.a -pthread -o "dist/$program"
  "dist/$program"
done
