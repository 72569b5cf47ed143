#!/bin/sh
# The demo gives the package a record for an item, pins, stocks and closures of its own, and calls
# `runs`. So its release needs claims that README.md's first example doesn't reach.
exec test/release.sh demo/main.stet
