#!/bin/sh
# Checks that another project can add this package, which `stet add` checks in ways of its own.
set -eu
package=$PWD
folder=$(mktemp -d)
trap 'rm -rf "$folder"' EXIT
cd "$folder"
stet new importer tool empty
cd importer
stet add "$package" local/regroup
