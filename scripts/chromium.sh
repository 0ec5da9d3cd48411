#!/bin/sh
# Starts Chromium for test/play.sh, with its network service inside the browser's own process.
# As a separate process, that service saves "Network Persistent State" after the browser has exited.
# On a busy machine the profile is being removed by then, and the removal fails with ENOTEMPTY.
exec "$REAL_CHROME" --enable-features=NetworkServiceInProcess2 "$@"
