#!/bin/sh
# Checks that the built program, $PROGRAM, prints the report that README.md shows.
set -e
project=$(dirname "$0")/..
line='checkout c-981: place order 7: reserve "mug": update stock: sold out'

sed -n '/^```text$/,/^```$/p' "$project/README.md" | grep -v '^```' > expected
"$PROGRAM" "$project/examples/shop" --top 1 "$line" > report
diff expected report

# With a logger's text in front, no chain fits, and the report points to the error.
code=0
echo "03:12:45 request failed: $line" | "$PROGRAM" "$project/examples/shop" > report || code=$?
test "$code" = 1
test "$(tail -n 1 report)" = "  $line"
