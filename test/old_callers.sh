#!/bin/sh
# Code from before ranges that would overlook one, or take it for a single key, mustn't compile.
set -eu
mkdir -p tmp
caller=tmp/old_caller.stet
trap 'rm -f "$caller"' EXIT

compiles() {
  printf 'import overlay { Change }\n\npub fn look(change: Change<Int, Int>) -> Int {\n  %s\n}\n' \
    "$1" > "$caller"
  stet check "$caller"
}

compiles 'match change { :put(key, _) | :delete(key) => key; :delete_range(_) => 0 }'
if compiles 'match change { :put(key, _) | :delete(key) => key }'; then exit 1; fi
if compiles 'change.key()'; then exit 1; fi
