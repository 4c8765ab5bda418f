#!/bin/sh
# Follows the page through 1:40 and 7:00 of its life, which takes up to twenty minutes.
cd "$(dirname "$0")/.." && exec stet test site/src/playback.tests --browser --only "at full length"
