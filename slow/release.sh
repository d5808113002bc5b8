#!/bin/sh
# Checks that a program whose labels have only a few values can be released, and runs it. A release
# proves the package again for the program's types. Run it from the package's folder. It takes about
# a minute.
set -eu
package=$PWD
folder=$(mktemp -d)
trap 'rm -rf "$folder"' EXIT
cd "$folder"
stet new shards tool empty
cd shards
rm -f src/main.tests
stet add "$package" local/regroup
for last in 7 9 15; do
  cat > src/main.stet <<END
import local/regroup { Group, Labeling, Renaming }

type Shard = Int where 0 <= it <= $last

fn main() {
  before = Labeling<Shard, Text>.new([Group { label: 1, members: ["a"] }])
  named = before.rename([Renaming { from: 1, to: 2 }])
  Console.print("{named.regroup([["a"]], _ => 1, _ => none).labeling.labels}")
}
END
  stet release -o out/shards
  test "$(out/shards)" = "[2]"
done
