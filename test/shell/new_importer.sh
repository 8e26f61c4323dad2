# Scripts source this from the package's folder. It leaves them in a new program that has added the
# package, and that's removed when they end.
package=$PWD
program=$(mktemp -d)
trap 'rm -rf "$program"' EXIT
cd "$program"
stet new . tool empty > /dev/null
stet add "$package" local/intmap > /dev/null
