#!/bin/sh
# Runs the depth that README.md promises from JavaScript, Wasm and Python, which have far less stack
# than a native program.
set -eu

if ! command -v node > /dev/null || ! command -v python3 > /dev/null; then
  echo "this needs node and python3" > "$SKIP_FILE"
  exit 0
fi

depth=$(sed -n 's/.*A query \([0-9,]*\) levels deep works.*/\1/p' README.md | tr -d ,)
[ -n "$depth" ] || { echo "README.md gives no depth"; exit 1; }

built=$(mktemp -d)
trap 'rm -rf "$built"' EXIT
for host in js wasm python; do stet build test/hosts/deep.stet --lib $host -o "$built/$host"; done

for host in js wasm; do
  node --input-type=module -e "
    import { works } from '$built/$host/index.js';
    if (!works($depth)) throw new Error('a deep query went wrong in $host');"
done

# Python's thread has the smallest stack that README.md allows.
python3 -m zipfile -e "$built"/python/*.whl "$built/unpacked"
PYTHONPATH="$built/unpacked" python3 -c "
import threading
from concurrent.futures import ThreadPoolExecutor
from stet_deep import works
threading.stack_size(256 * 1024)
assert ThreadPoolExecutor().submit(works, $depth).result(), 'a deep query went wrong in Python'"
