#!/bin/sh
# Adds the package to a new project, and releases a program that uses it. That proves the package's
# guards for the program's own types of state. Run this from the package's folder.
exec sh slow/add_to_project.sh release
