#!/bin/sh
set -e
# Tests the search on drawn breaks. It has a build of its own, since the scripts run at the same time.

stet build --lib c fresco.stet -o dist/breaks
c++ -std=c++20 -O2 -Wall -Wextra -Werror -fvisibility=hidden -iquote dist/breaks \
  hosts/cpp/breaks.cpp dist/breaks/libfresco.a -pthread -o dist/breaks/breaks
dist/breaks/breaks
