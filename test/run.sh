#!/bin/sh
# Runs the built program, $PROGRAM, on the example. It starts in an empty folder.
set -eu
here=$(dirname "$0")
cp -R "$here/../example" cod

"$PROGRAM" summary cod > out
diff "$here/expected/summary.txt" out

"$PROGRAM" statements cod --holder 'Ida Dunn' > out
diff "$here/expected/ida.txt" out

# Balances that couldn't be written mustn't pass for complete ones.
if [ -w /dev/full ]; then
  code=0
  "$PROGRAM" balances cod > /dev/full 2> err || code=$?
  [ "$code" = 3 ]
fi

# A transfers.csv that's there and can't be read mustn't pass for an absent one.
expect_unreadable() {
  code=0
  "$PROGRAM" balances cod > out 2> err || code=$?
  [ "$code" = 2 ]
  [ ! -s out ]
  grep -q transfers.csv err
  rm -r cod/transfers.csv
}

echo season,kind,from_holder,to_holder,amount_kg > outside.csv
ln -s ../outside.csv cod/transfers.csv
expect_unreadable
ln -s gone.csv cod/transfers.csv
expect_unreadable
mkdir cod/transfers.csv
expect_unreadable
