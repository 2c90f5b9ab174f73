# The scripts in test/ source this. It adds the package to a new project, and leaves them there.
set -eu

package=$PWD
work=$(mktemp -d)
trap 'rm -rf "$work"' EXIT

stet new "$work/importer" tool empty
cd "$work/importer"
stet add "$package" market/splitadjust

# The first check that fails ends the script, so none can be overlooked.
fail() {
  echo "$1" >&2
  exit 1
}

# Releases src/main.stet, and checks what the released program prints. $1 is its name in a report.
expect_release() {
  stet release > "$work/log" 2>&1 || fail "$1 wasn't released: $(cat "$work/log")"
  printed=$(out/main 2> "$work/log") || fail "$1 failed: $(cat "$work/log")"
  [ ! -s "$work/log" ] || fail "$1 logged something: $(cat "$work/log")"
  [ "$printed" = "$2" ] || fail "$1 printed the wrong thing: $printed"
}
