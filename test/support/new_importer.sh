# Makes a temporary project that imports this package, and moves into it. A script reads this with
# `.` from the package's top, and can then use $work and `block`.

package=$PWD
work=$(mktemp -d)
trap 'rm -rf "$work"' EXIT

# Prints README.md's block of code in this language.
block() { sed -n "/^\`\`\`$1\$/,/^\`\`\`\$/p" "$package/README.md" | sed '1d;$d'; }

stet new "$work/user" tool empty
cd "$work/user"
stet add "$package" local/descent
