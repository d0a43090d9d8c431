#!/bin/sh
# Follows README.md's steps for using the library in a new project, with the README's own text.
set -eu
project=$(cd "$(dirname "$0")/.." && pwd)

# Prints the README's code block in this language.
block() { sed -n "/^\`\`\`$1\$/,/^\`\`\`\$/p" "$project/README.md" | sed '1d;$d'; }

stet new user tool empty > /dev/null
cd user
cp -r "$project/playbook" "$project/examples" .
{ sed '/^limits /,$d' package.stet; block text; } > package.new
mv package.new package.stet
block stet > src/main.stet

stet run > printed
printf 'negotiate\nsign\n' | diff - printed
