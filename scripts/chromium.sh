#!/bin/sh
# Starts Chromium for test/play.sh, with its profile in a temporary folder that stet removes later.
# The screenshot tool removes its own profile as soon as Chromium exits. On a busy machine,
# Chromium's helper processes can still be writing there, and the tool then fails with ENOTEMPTY.
profile=$(mktemp -d) || exit
for argument; do
  shift
  case $argument in
    --user-data-dir=*) set -- "$@" --user-data-dir="$profile" ;;
    *) set -- "$@" "$argument" ;;
  esac
done
exec chromium "$@"
