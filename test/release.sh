#!/bin/sh
# Releases programs that import the package, and checks what they print. A release rejects guards
# that an ordinary build keeps, so it can fail where test/importer.sh's builds pass.
. test/support/project.sh

# Takes the example's number, the line to put above it, and what it should print.
expect_example() {
  { echo "$2"; readme_example "$1"; } > src/main.stet
  expect_release "README.md's example $1${2:+, under '$2',}" "$3"
}

expect_example 1 '' '10033 10000 10002'
expect_example 2 '' '7 200 600'
expect_example 3 '' '5 8885 8626'
expect_example 4 '' '[6 for 2 at time 20] 33'
expect_example 1 'must not panic' '10033 10000 10002'
expect_example 3 'must not panic' '5 8885 8626'

[ "$failed" = 0 ]
