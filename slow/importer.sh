#!/bin/sh
# Adds the package to a new program, and runs and proves the README's example there. An importer
# proves some of the package's claims again, and a proof that passes here can fail there.
# Run it from the project's top.
set -eu

package=$PWD
folder=$(mktemp -d)
trap 'rm -rf "$folder"' EXIT

stet new "$folder/importer" tool empty
cd "$folder/importer"
rm -f src/*.tests
stet add "$package" local/treesearch
awk '/^```stet/ { inside = 1; next } /^```/ { inside = 0 } inside' "$package/README.md" > src/main.stet

stet run > "$folder/printed"
diff - "$folder/printed" <<END
Beret at [1], with children []
Duffel coat at [0], with children [0, 2]
END

stet prove
