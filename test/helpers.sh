# What the scripts here share. They read it with `.`, and it has no #! so that it isn't run itself.

# Stops the script. Within a pipe it can only stop its own part, so it leaves the reason in a file,
# and the script fails when it ends.
fail() {
  echo "$*" >> failures
  exit 1
}
trap '[ ! -e failures ] || { cat failures >&2; exit 1; }' EXIT

# complains CODE WORDS ARGUMENT...
# Runs the program, and expects this exit code and these words in its message.
complains() (
  expected_code=$1 words=$2
  shift 2
  code=0
  "$PROGRAM" "$@" 2> err || code=$?
  [ "$code" = "$expected_code" ] && grep -q "$words" err ||
    fail "'$*' should exit with $expected_code and say \"$words\", but gave $code: $(cat err)"
)

# refuses CODE WORDS ARGUMENT...
# The same, and it expects nothing to be printed.
refuses() {
  complains "$@" > out
  shift 2
  [ ! -s out ] || fail "'$*' printed something, though it was refused"
}
