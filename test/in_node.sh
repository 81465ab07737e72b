#!/bin/sh
# Runs the tests of deep documents as JavaScript, whose stack is far smaller than a native one.
if ! command -v node > /dev/null; then
  echo "node isn't installed" > "$SKIP_FILE"
  exit 0
fi

exec stet test --js tests/deep.tests
