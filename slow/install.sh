#!/bin/sh
# Adds the package to a new project, just as a user would, and releases programs that call it. Both
# steps check the package in ways that its own `stet prove` doesn't. Run this from the top folder.
exec test/callers/release.sh "$PWD"
