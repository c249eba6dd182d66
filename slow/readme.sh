#!/bin/sh
# Runs README.md's two programs as a user would. Start it in the package's folder. On a new machine,
# `stet add` takes over a minute.
exec test/readme.sh added
