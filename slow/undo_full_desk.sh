#!/bin/sh
# Takes Undo's 1,000 steps with 99 cards on the desk. Run it from the project's top.
set -e
stet build
SITE=site/tmp/site test/undo_limit.mjs 99
