# What the scripts here share. They run from the project's top, and make their folders in $work.

work=$(mktemp -d)
trap 'rm -rf "$work"' EXIT

# Texts go to Stet and back in hex, which needs no quoting.

# TEXT. Prints a Stet expression for it.
to_stet() {
  echo "(codec.from_hex(\"$(printf %s "$1" | basenc --base16 -w0)\") else []).utf8_lossy()"
}

# EXPRESSION. Prints the text that it gives. It may call the functions in script.tests.
from_stet() {
  stet eval site/src/rules/script.stet -v "codec.hex($1.bytes)" |
    sed -n 's/.*=> "\([0-9a-f]*\)"$/\1/p' | tr a-f A-F | basenc --base16 -d
}
