#!/bin/sh
# Adds the library to a new project, as a user would, and runs its demo there.
set -eu

project=$(cd "$(dirname "$0")/.." && pwd)
stet new user tool empty
cd user
stet add "$project" caterer/kosher_plan
sed 's|^import kosher_plan|import caterer/kosher_plan|' "$project/demo/one_oven.stet" > src/main.stet
stet run src/main.stet > printed
diff - printed <<END
take 1 x Oven
Burn out at 2027-01-11T14:00:00.000Z
short 1 x oven
Oven is left dairy
0 events remain
END
