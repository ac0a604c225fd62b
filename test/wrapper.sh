#!/bin/sh
# Adds the package to one that wraps it for other languages, as a user would, and builds that.
set -e
package=$PWD
work=$(mktemp -d)
trap 'rm -rf "$work"' EXIT

cp package.stet "$work"
cd "$work"
cat > labels.stet <<'END'
import local/codemap { CodeMap, SchemeError }

pub type Labels { map: CodeMap<Int> }

export fn Labels.new(length: Size, min_distance: Size) -> Labels fails SchemeError {
  Labels { map: CodeMap<Int>.new(length, min_distance) }
}
END

# Every public type that isn't generic has to be fit to pass on, including any that's added later.
names=$(sed -nE 's/^pub (type|data) ([A-Za-z]+) .*/\2/p' "$package/codemap.stet")
test -n "$names"
number=0
for name in $names; do
  number=$((number + 1))
  type=codemap.$name
  echo "export fn fail_$number(problem: $type) fails $type { fail problem }" >> labels.stet
done

stet add "$package" local/codemap > added.txt 2>&1 || { cat added.txt; exit 1; }
stet build labels.stet --dev --lib python -o python

python3 -m zipfile -e python/*.whl unpacked
PYTHONPATH=unpacked python3 - <<'END'
from stet_labels import Labels

Labels(6, 3).close()
try:
    Labels(6, 7)
except Exception as problem:
    assert str(problem) == "the minimum distance has to be from 1 to the length of a code", problem
else:
    raise AssertionError("bad settings were accepted")
END
