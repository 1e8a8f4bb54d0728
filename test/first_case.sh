#!/bin/sh
# Tests how long the built program, $PROGRAM, waits for a calculator that fails on case 1.
set -eu
. "$(dirname "$0")/helpers.sh"

new_run 0 '10\n20\n30\n' --timeout 1s --offenses 5 cat cat 'sleep 30'
expect_summary 3 'Accepted: 3 (3 without a third vote)' 'C: 1 offense'

cat > license.sh <<'END'
sleep 1.9
exit 1
END

new_run 0 '10\n20\n30\n' --timeout 3s cat cat 'sh license.sh'
expect_summary 3 'Accepted: 3 (3 without a third vote)' 'C: 1 offense'

cat > hangs_once.sh <<'END'
if [ -e started ]; then exec cat; fi
: > started
exec sleep 30
END

new_run 0 '10\n' --timeout 1s cat 'sh wrong_at.sh 1' 'sh hangs_once.sh'
expect_summary 1 'B: 1 offense' 'C: 1 offense'

# One that crashes at once is retired within the timeout, unless it has too many lives for that.
new_run 4 '10\n' --timeout 2s --offenses 20 cat cat false
expect_summary 1 'Accepted: 1 (1 without a third vote)' 'C: 20 offenses, retired'

echo 10 | timeout 10 "$PROGRAM" --tolerance 0 --out endless --timeout 2s --offenses 1000000 cat cat false > summary
