#!/bin/sh
set -e
# Tests the seam width from C++. It has a build of its own, since the scripts run at the same time.

stet build --lib c fresco.stet -o dist/width
c++ -std=c++20 -O2 -Wall -Wextra -Werror -fvisibility=hidden -iquote dist/width \
  hosts/cpp/rounds.cpp dist/width/libfresco.a -pthread -o dist/width/rounds
dist/width/rounds width
