#!/bin/sh
# Proves all of the package's claims as a new project's dependency. Run it from the package's top.
exec test/adding.sh stet prove deps
