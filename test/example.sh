#!/bin/sh
# Runs each example in README.md with the built program, $PROGRAM, and checks that it prints the report that's shown.
set -e
project=$(dirname "$0")/..

sed -n 's/^    tmp\/main /"$PROGRAM" /p' "$project/README.md" > commands
test "$(wc -l < commands)" -ge 2
sed -n '/^```text$/,/^```$/p' "$project/README.md" | grep -v '^```' > expected
(cd "$project" && sh -e) < commands > report
diff expected report

# With a logger's text in front, no chain fits, and the report points to the error.
line='checkout c-981: place order 7: reserve "mug": update stock: sold out'
code=0
echo "03:12:45 request failed: $line" | "$PROGRAM" "$project/examples/shop" > report || code=$?
test "$code" = 1
test "$(tail -n 1 report)" = "  $line"
