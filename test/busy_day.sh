#!/bin/sh
# Plans 200 runs of 30 stops on the built server, and reads the board back.
exec node "$(dirname "$0")/support/busy_day.mjs" "$PROGRAM"
