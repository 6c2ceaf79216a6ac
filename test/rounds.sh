#!/bin/sh
set -e
# Tests the second call from C++. It has a build of its own, since hosts.sh runs at the same time.

stet build --lib c fresco.stet -o dist/rounds
c++ -std=c++20 -O2 -Wall -Wextra -Werror -fvisibility=hidden -iquote dist/rounds \
  hosts/cpp/rounds.cpp dist/rounds/libfresco.a -pthread -o dist/rounds/rounds
dist/rounds/rounds
