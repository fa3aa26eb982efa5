#!/bin/sh
# Runs test/readable.py in each currency, which takes about four minutes.
set -e
cd "$(dirname "$0")/.."
stet build
PROGRAM="$PWD/tmp/main" PORT="${PORT:-8090}" test/readable.py usd eur gbp cny hkd sgd aud cad chf aed inr
