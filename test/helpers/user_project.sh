# A script that sources this goes on in a new project, which has added the package as its users do.

package=$PWD
user=$(mktemp -d)
trap 'rm -rf "$user"' EXIT
cd "$user"
stet new . tool empty
stet add "$package" local/scheduler

# Prints one of README.md's blocks, given its language and its number among those of that language.
readme_block() {
  awk -v fence='```'"$1" -v number="$2" '
    /^```/ { is_inside = $0 == fence && ++seen == number; next }
    is_inside' "$package/README.md"
}
