#!/bin/sh
# Adds the package to a new program, as a user would, and proves, builds and runs that. A program
# checks the package's generic code again for its own types, so it can fail where this one passes.
# The gate leaves this out, since it takes over a minute. Run it from the top of the project.
set -e
package=$PWD
work=$(mktemp -d)
trap 'rm -rf "$work"' EXIT

mkdir "$work/src"
cp package.stet "$work"
cd "$work"
cat > src/main.stet <<'END'
must not panic

import local/codemap { CodeMap }

// A value that can't be copied or compared.
unique type Parcel { kilos: F64 }

fn main() {
  var parcels = CodeMap<Parcel>.new(length: 6, min_distance: 3)
  parcels.insert("AAAAAA", Parcel { kilos: 1.5 })
  parcels.insert_retired("BBBBBB")
  if edit parcels.get("AAAAAA") is some(parcel) { parcel.kilos += 1.0 }
  if parcels.lookup("AAAAAB") is :corrected(found) { Console.print("{found.value.kilos}") }
  if parcels.retire("AAAAAA") is some(parcel) { Console.print("{parcel.kilos}") }
  Console.print("{parcels.size} of {parcels.entries().size}")

  var typed = CodeMap<Parcel>.new(length: 6, min_distance: 3, typed: true)
  typed.insert("123456", Parcel { kilos: 4.5 })
  if typed.lookup("12456") is :corrected(found) { Console.print("{found.value.kilos}") }
  if typed.refusal("234567") is :confusable(rival) { Console.print(rival.code) }

  typed.add_look_alikes("5S")
  if typed.lookup("1234S6") is :exact(found) { Console.print("{found.value.kilos}") }
  typed.insert_retired("123AB7")
  typed.add_look_alikes("67") catch problem { Console.print("{problem}") }

  loaded = CodeMap<Parcel>.new(length: 6, min_distance: 3, look_alikes: typed.look_alikes())
  Console.print(loaded.look_alikes().join(" "))
}
END

stet add "$package" local/codemap > added.txt 2>&1 || { cat added.txt; exit 1; }
if grep -E 'panic|unproved' added.txt; then
  echo "importers are told that the package could panic"
  exit 1
fi

# A plain build accepts guards that a release rejects.
stet prove
stet build -o program
test "$(./program)" = "2.5
2.5
0 of 2
4.5
123456
4.5
the group would make 123456 and the retired code 123AB7 differ in only 2 positions
5S"
