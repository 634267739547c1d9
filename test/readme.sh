#!/usr/bin/env bash
# Runs the practice session in README.md, and compares what it prints with what README.md shows.
# Only the build and the port are replaced, and only times may differ.
set -euo pipefail
project=$(cd "$(dirname "$0")/.." && pwd)

blocks() { sed -n "/^\`\`\`$1\$/,/^\`\`\`\$/p" "$project/README.md" | grep -v '^```' | sed "s/7000/$PORT/g"; }
without_times() { sed -E 's/[0-9-]{10}T[0-9:.]+Z/TIME/; s/[0-9]+\.[0-9] s late/DELAY/; s/,[0-9]{4,},/,MS,/'; }

mkdir tmp
ln -s "$PROGRAM" tmp/main
cp "$project/study.json" .
{
  echo 'set -e; stet() { :; }; trap "kill \$relay 2>/dev/null || true; rm -rf \$practice" EXIT'
  blocks bash
} >session.sh

bash session.sh >printed.txt 2>logged.txt || { cat printed.txt logged.txt; exit 1; }
diff <(blocks text | without_times) <(without_times <printed.txt)
