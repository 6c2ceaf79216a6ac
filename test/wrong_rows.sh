#!/bin/sh
set -e
# Tests the layout from C++. It has a build of its own, since the scripts run at the same time.

stet build --lib c fresco.stet -o dist/wrong_rows
c++ -std=c++20 -O2 -Wall -Wextra -Werror -fvisibility=hidden -iquote dist/wrong_rows \
  hosts/cpp/wrong_rows.cpp dist/wrong_rows/libfresco.a -pthread -o dist/wrong_rows/wrong_rows
dist/wrong_rows/wrong_rows
