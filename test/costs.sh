#!/bin/sh
# Checks a scene's speed and memory. A script in Stet would get a development build, whose times and
# allocator aren't those that a game gets.
set -e
for name in million open memory; do
  stet build "bench/$name.stet" -o "tmp/$name"
  "tmp/$name"
done
