#!/bin/sh
# Runs README.md's example as a newcomer would, and compares what it prints with the page. Then it
# runs it again with the page's other lines of Stet at the end of main.
set -eu

package=$(pwd)
folder=$(mktemp -d)
trap 'rm -rf "$folder"' EXIT

# Prints the page's code blocks in a language, from one position to another.
blocks() {
  awk -v fence="\`\`\`$1" -v from="$2" -v to="$3" '
    $0 == "```" { inside = 0 }
    inside && from <= count && count <= to { print }
    $0 == fence { inside = 1; count += 1 }
  ' "$package/README.md"
}

cd "$folder"
stet new monitor tool empty > /dev/null
cd monitor
stet add "$package" local/probes > ../added 2>&1 || { cat ../added; exit 1; }

blocks stet 1 1 > src/main.stet
stet run > ../output
blocks text 1 1 | diff - ../output

{ blocks stet 1 1 | sed '$d'; blocks stet 2 99 | sed 's/^./  &/'; echo '}'; } > src/main.stet
stet run > ../output
[ "$(tail -n 2 ../output)" = 'the walk ended: complete
1 cannot fit' ]
