#!/bin/sh
# Adds the package to a new program, and proves that under `must only panic explicitly`.
#
# A caller's build repeats some of the package's proofs, without proofs/found and without inferring
# that a proof's lists have a real length. So it can fail where `stet prove` passes here.
set -e
package=$(cd "$(dirname "$0")/.." && pwd)
work=$(mktemp -d)
trap 'rm -r "$work"' EXIT

cd "$work"
stet new caller tool empty > /dev/null
cd caller
stet add "$package" local/exposure
cat > src/main.stet <<'END'
must only panic explicitly

import local/exposure { Controller, Item, Settings }

fn main() {
  settings = Settings { shares: Map.of_pairs([("north", 1)]), attention: [1], margin: 0.05 }
  var controller = Controller(settings)
  ranking = controller.rank([Item { id: "kettle", group: "north", score: 0.92 }])
  controller.record(ranking, seen: [0])
  Console.print("{controller.close(limit: 1).period}")
}
END
stet prove
