# A script that sources this is left in a new, empty program that has added the package as
# local/scopes. $package is the package's folder, and $user is a folder that's removed on exit.
package=$PWD
user=$(mktemp -d)
trap 'rm -rf "$user"' EXIT
stet new "$user/compiler" tool empty
cd "$user/compiler"
stet add "$package" local/scopes
rm -f src/*.tests
