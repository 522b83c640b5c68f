# What the scripts in test/ share. They start in the package's folder.
set -eu

package=$PWD
work=$(mktemp -d)
trap 'rm -rf "$work"' EXIT

# Makes a separate project that imports the package, as a user would, and goes into it.
enter_new_importer() {
  stet new "$work/user" tool empty
  cd "$work/user"
  rm -rf src/*.tests test
  stet add "$package" local/mixed
}

# Copies some of the package's files to the importer's src/, and points their imports there.
copy_to_importer() {
  for file in "$@"; do
    sed -e 's|^import mixed|import local/mixed|' -e 's|^import /tests/helpers/|import ./|' \
      "$package/$file" > "src/${file##*/}"
  done
}

# Takes what a command should print, and then the command, which has to succeed.
expect_printed() {
  expected=$1
  shift
  printed=$("$@") || printed="$printed (exit code $?)"
  if [ "$printed" != "$expected" ]; then
    echo "$* printed: $printed" >&2
    exit 1
  fi
}
