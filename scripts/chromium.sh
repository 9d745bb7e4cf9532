#!/bin/sh
# Starts $REAL_CHROME with its network service inside the browser's own process.
# As a separate process, that service outlives the browser for a moment, and saves a file in the
# profile while the screenshot tool is removing it. The tool then fails with ENOTEMPTY.
exec "$REAL_CHROME" --enable-features=NetworkServiceInProcess2 "$@"
