#!/bin/sh
# Adds the package to one that wraps it for other languages, as a user would, and builds that.
set -e
package=$PWD
work=$(mktemp -d)
trap 'rm -rf "$work"' EXIT

cp package.stet "$work"
cd "$work"
cat > labels.stet <<'END'
import local/codemap { CodeMap, SchemeError }

pub type Labels { map: CodeMap<Int> }

export fn Labels.new(length: Size, min_distance: Size) -> Labels fails SchemeError {
  Labels { map: CodeMap<Int>.new(length, min_distance) }
}
END

stet add "$package" local/codemap > added.txt 2>&1 || { cat added.txt; exit 1; }
stet build labels.stet --dev --lib python -o python
