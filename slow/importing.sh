#!/bin/sh
# Adds the package to a new project as README.md says, and runs README.md's example. It then
# releases and runs a program that makes every call. That release proves the package's claims again,
# and allows less than a proof in here.
set -eu

package=$(pwd)
scratch=$(mktemp -d)
trap 'rm -rf "$scratch"' EXIT

# Prints one of README.md's blocks of code, given its language and its number among those.
readme_block() {
  awk -v fence='```'"$1" -v wanted="$2" '
    $0 == "```" { inside = 0 }
    inside { print }
    $0 == fence && ++seen == wanted { inside = 1 }
  ' "$package/README.md"
}

stet new "$scratch/mailer" tool empty
cd "$scratch/mailer"
stet add "$package" mail/stripes

readme_block stet 1 > src/main.stet
stet run src/main.stet > printed
readme_block text 1 | diff - printed

cat > src/main.stet <<'END'
import mail/stripes { Layout, Store }

fn main() {
  var store = Store.new(Layout { data_columns: 2, column_size: 16 })
  ids = ["Lunch at noon?", "You won a prize", "Running late"].map(text => store.put(text))
  _ = store.delete(ids[1])
  Console.print("emptied {store.consolidate().emptied}, wasted {store.space().wasted_bytes()}")

  if store.locate(ids[0]) is some(found) { store.fail_drive(found.drive) }
  Console.print(store.get(ids[0])?.utf8_lossy() else "none")
  for drive in store.missing_drives() { store.rebuild_drive(drive) }
  Console.print(store.get_range(ids[0], 0, 5)?.utf8_lossy() else "none")
  Console.print("{store.size_of(ids[0]) else 0} of {store.peek(1, 1)?.size else 0} bytes")

  store.damage(1, 3, 0, 1)
  Console.print("corrected {store.scrub(1).corrected}")

  store.unplug_drive(0)
  for drive in 1..4 { store.fail_drive(drive) }
  Console.print("missing {store.missing_drives()}, lost {store.lost_messages().map(id => Int(id))}")
  recover(edit store)
  Console.print("{store.space().messages} left, and the next id is {Int(store.put("Hello"))}")
}
END

readme_block stet 2 >> src/main.stet
stet release

out/main > printed
diff - printed <<'END'
emptied [0], wasted 0
Lunch at noon?
Lunch
14 of 16 bytes
corrected [1, 0, 0, 0]
missing [0, 1, 2, 3], lost [1, 3]
message 1 is lost
message 3 is lost
0 left, and the next id is 4
END
