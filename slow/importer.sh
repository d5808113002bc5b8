#!/bin/sh
# Checks that another project can prove a claim of its own from this package's, with its own types
# and a source of fresh labels that has effects. A proof that passes here can still fail there.
# Run it from the package's folder. It takes about a minute.
set -eu
package=$PWD
folder=$(mktemp -d)
trap 'rm -rf "$folder"' EXIT
cd "$folder"
stet new importer tool empty
cd importer
rm -f src/main.tests
stet add "$package" local/regroup
cat > src/main.stet <<'END'
import local/regroup { Group, Labeling }

fn next_label(edit last: u64) -> u64 {
  last += 1
  Console.print("offering {last}")
  last
}

fn labels_for(take groups: List<List<u16>>) -> List<u64> {
  claim if succeeds { result.size == old groups.size and result.all_distinct(label => label) }

  before = Labeling<u64, u16>.new([Group { label: 1, members: [1] }])
  var last: u64 = 0
  before.regroup(groups, member => member, _ => next_label(edit last)).labeling.labels
}

fn main() { Console.print("{labels_for([[2], [1]])}") }
END
stet prove
