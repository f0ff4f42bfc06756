#!/bin/sh
# Runs the built program on days that a conductor mustn't have to wait for.
set -eu

days=$(dirname "$0")/days

# Plans the day in a folder, within this many seconds. It succeeds if every car is delivered.
plan() { timeout "$2" "$PROGRAM" "$1/tracks" "$1/cars" "$1/waybills" > out; }

plan "$days/plain_line" 10
plan "$days/switchback" 10
plan "$days/no_way_back" 10
