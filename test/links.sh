#!/bin/sh
# An output that's another name for an input, by a symbolic link or a hard one, is refused.
set -eu
. "$(dirname "$0")/helpers.sh"

printf '%s\n' '{"id": "a"}' '{"id": "root", "links": {"a": "a"}}' > records
echo /a > examples
echo '/{name}' > patterns
"$PROGRAM" pack records -o file
cat records file examples patterns > before

reason='the output would replace this input'
for link in ln "ln -s"; do
  rm -f other
  $link records other
  refused "$reason" pack records -o other
  rm -f other
  $link file other
  refused "$reason" arrange file examples -o other
  rm -f other
  $link examples other
  refused "$reason" arrange file examples -o other
  rm -f other
  $link patterns other
  refused "$reason" arrange file examples --patterns patterns -o other
done

cat records file examples patterns | cmp - before
