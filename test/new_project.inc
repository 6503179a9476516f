# Moves a script into a temporary project that has added this package, as a user would.
package=$PWD
project=$(mktemp -d)
trap 'rm -rf "$project"' EXIT
cd "$project"
stet new . tool empty
stet add "$package" local/rowcol
