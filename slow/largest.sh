#!/bin/sh
# Runs test/run.py with the largest batch that the server accepts: without the cargo's terms, with
# them, and with fuel_first too. Each takes one to three minutes on four cores. Build the server first.
set -e
cd "$(dirname "$0")/.."
PROGRAM=${PROGRAM:-tmp/main} PORT=${PORT:-9000} LARGEST_SHIPS=200 test/run.py
