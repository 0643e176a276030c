#!/bin/sh
# Crashes the GPU process of a real Chromium under the page. Run it from the project's top.
set -e
stet build
SITE=site/tmp/site test/graphics_restart.mjs --crash
