# The scripts in test/ source this, from the package's folder. It leaves them in a new program that
# has added the package, and that's removed when they end. $package is the folder they came from.
package=$PWD
app=$(mktemp -d)
trap 'rm -rf "$app"' EXIT
cd "$app"
cp "$package/package.stet" .
mkdir src
echo 'fn main() {}' > src/main.stet
stet add "$package" acme/priorities

# Checks the program $1, and leaves what stet says in the file `printed`.
check_with() {
  printf '%s\n' "$1" > src/main.stet
  stet check > printed 2>&1
}

# Ends the script, saying what was expected of the program that was checked last.
give_up() {
  echo "Expected $1 for:"
  cat src/main.stet printed
  exit 1
}

expect_to_build() {
  check_with "$1" || give_up 'no error'
}

# The program $1 has to be refused with the words $2. A type that's refused for another reason may
# have no place for a priority either, which mustn't hide what's wrong with it.
expect_refusal() {
  if check_with "$1" || ! grep -qF "$2" printed; then give_up "\"$2\""; fi
  case $2 in
    *'has no priority'*) ;;
    *) if grep -q 'has no priority' printed; then give_up "only \"$2\""; fi ;;
  esac
}
