#!/bin/sh
# Follows the page through several minutes of its life at a time, which takes up to forty minutes.
cd "$(dirname "$0")/.." && exec stet test site/src/page_tests/playback.tests site/src/page_tests/straws.tests --browser --only "at full length"
