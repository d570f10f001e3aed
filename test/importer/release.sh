# Shared by the scripts that use this package as its users do. They start at its top.

set -eu
package=$PWD
work=$(mktemp -d)
trap 'rm -rf "$work"' EXIT

# Makes a new project of this name that adds the package as README.md says, and whose program is
# read from standard input. Then proves it, and releases it as $work/NAME/out/main. That takes
# every core, so it gives way to any scripts beside it that are on the real clock.
release() {
  echo "releasing $1"
  (
    cat >"$work/main.stet" &&
      stet new "$work/$1" tool empty &&
      cd "$work/$1" &&
      stet add "$package" local/pace &&
      mv ../main.stet src/main.stet &&
      if grep -q local/pace/live src/main.stet; then
        echo "  may use Clock, tasks" >>package.stet
      fi &&
      nice stet prove &&
      nice stet release
  ) >"$work/log" 2>&1 || { cat "$work/log"; exit 1; }
}
