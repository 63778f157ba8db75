# How every script gets a job and runs the built program, $PROGRAM. A case starts from an example,
# changes the parts that it's about, and checks what's printed. Scripts run in an empty folder.
set -eu
examples=$(dirname "$0")/../examples

# The growths of a shop, for its shaft and its sleeve.
stainless_in_iron='"shaft_growth_um_m_k": 17, "sleeve_growth_um_m_k": 10.5'

fail() {
  echo "$*"
  exit 1
}

# Copies an example to job.json, on one line so that sed sees each part whole.
start_from() {
  tr -d '\n' < "$examples/$1.json" > job.json
}

# Edits job.json by a sed script, which has to change something.
edit_job() {
  sed -E "$1" job.json > edited.json
  if cmp -s job.json edited.json; then fail "this changes nothing in the job: $1"; fi
  mv edited.json job.json
}

# Replaces or adds `supply`, `limits`, `clearances_um`, `shop` or `duties`.
set_part() {
  value=$(echo "$2" | tr -d '\n')
  edit_job "s/\"$1\": (\{[^}]*\}|\[[^]]*\]),//; s/^\{/{\"$1\": $value,/"
}

set_sweep() {
  set_part clearances_um "{\"from\": $1, \"to\": $2, \"step\": $3}"
}

keep_only_oil() {
  edit_job "s/\"oils\": .*(\{ *\"name\": \"$1\"[^]]*\] *\}).*/\"oils\": [\1]}/"
}

# Takes the exit code to expect, and then the arguments. What's printed goes in the files out and err.
run() {
  expected_code=$1
  shift
  code=0
  "$PROGRAM" "$@" > out 2> err || code=$?
  [ "$code" = "$expected_code" ] || fail "$*: expected exit code $expected_code, but got $code: $(cat out err)"
}

# The whole report has to be what's on standard input, with nothing on standard error.
expect_report() {
  diff - out
  [ ! -s err ] || fail "expected no error, but got: $(cat err)"
}

# Takes out or err, and a pattern that one of its lines has to match.
expect_line() {
  grep -q -- "$2" "$1" || fail "expected '$2' in $1, but got: $(cat "$1")"
}
