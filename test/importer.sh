#!/bin/sh
# Uses the package from a separate project, with the example in README.md as its program.
set -eu

. test/support/new_importer.sh

echo "The example prints what README.md says."
block stet > src/main.stet
block text > "$work/expected"
stet run src/main.stet > "$work/printed"
diff "$work/expected" "$work/printed"

echo "A marker that's never closed doesn't compile."
block stet | grep -v 'parser.close' > src/main.stet
if stet check > "$work/refusal" 2>&1; then exit 1; fi
grep 'error: .*`marker`' "$work/refusal"
