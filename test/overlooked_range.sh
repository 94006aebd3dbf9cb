#!/bin/sh
# A caller's code that overlooks a deleted range, or takes it for a single key, mustn't compile.
set -eu
mkdir -p tmp
caller=tmp/caller.stet
trap 'rm -f "$caller"' EXIT

compiles() {
  printf 'import overlay { Change }\n\npub fn look(change: Change<Int, Int>) -> Int {\n  %s\n}\n' \
    "$1" > "$caller"
  stet check "$caller"
}

compiles 'match change { :put(key, _) | :delete(key) => key; :delete_range(_) => 0 }'
if compiles 'match change { :put(key, _) | :delete(key) => key }'; then exit 1; fi
if compiles 'change.key()'; then exit 1; fi
