#!/bin/sh
set -e
# Builds the library, and then builds and runs each C++ program that's named. Run it from the top
# of the project. The scripts in test/ run at the same time, so each gets a folder of its own.

folder="dist/cpp/${1:?name a program, such as workstation}"
stet build --lib c fresco.stet -o "$folder"
for program in "$@"; do
  c++ -std=c++20 -O2 -Wall -Wextra -Werror -fvisibility=hidden -iquote "$folder" \
    "hosts/cpp/$program.cpp" "$folder/libfresco.a" -pthread -o "$folder/$program"
  "$folder/$program"
done
