#!/bin/sh
# Runs test/export.py on names of 125 labels, which take about five minutes to accept.
# Run it in an empty folder, with PROGRAM set to the built server and PORT to a free port.
exec python3 "$(dirname "$0")/../test/export.py" --deep
