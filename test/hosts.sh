#!/bin/sh
# Builds the package for JavaScript, and calls it from there.
set -e

stet build carousel.stet --lib js -o dist/js
node hosts/js/check.mjs
