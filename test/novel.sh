#!/bin/sh
# Runs manuscript.py on drafts that are short enough for 16-bit strands.
exec python3 "$(dirname "$0")/manuscript.py" 40000
