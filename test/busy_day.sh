#!/bin/sh
# Plans 200 runs of 30 stops on the built server, and then a chain of 1,440, and reads the boards back.
# Then it changes the hours of a store that they all call at.
exec node "$(dirname "$0")/support/busy_day.mjs" "$PROGRAM"
