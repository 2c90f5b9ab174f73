# The scripts in test/ source this. It adds the package to a new project, and leaves them there.
set -eu

package=$PWD
work=$(mktemp -d)
trap 'rm -rf "$work"' EXIT

stet new "$work/importer" tool empty
cd "$work/importer"
stet add "$package" market/splitadjust

# A check that fails sets this and lets the others run, so a script has to test it.
failed=0

# Prints README.md's nth example.
readme_example() {
  awk -v n="$1" '/^```/ { inside = /stet/ && ++seen == n; next } inside' "$package/README.md"
}

# Releases src/main.stet, and checks what the released program prints. $1 is its name in a report.
expect_release() {
  if ! stet release > "$work/log" 2>&1; then
    echo "$1 wasn't released:"
    cat "$work/log"
    failed=1
  elif ! printed=$(out/main) || [ "$printed" != "$2" ]; then
    echo "$1 failed, or printed the wrong thing: $printed"
    failed=1
  fi
}
