#!/bin/sh
# test/run.py with a reel at both of its limits: 500 runs and 100,000 frames. It takes minutes.
# Run it in an empty folder, with the built server's path in PROGRAM and a free port in PORT.
set -e
exec "$(dirname "$0")/../test/run.py" 500
