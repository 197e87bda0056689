# What the shell scripts here share. With no #! line, this isn't run as a test.
set -eu

# Runs a function in an empty folder of its own, so that it can't lean on another's files.
check() {
  echo "$1"
  mkdir "$1"
  (cd "$1"; "$1")
}

# Runs a command, saves what it prints in the files out and err, and checks its exit code.
expect_exit() {
  expected_code=$1
  shift
  code=0
  "$@" > out 2> err || code=$?
  if [ "$code" != "$expected_code" ]; then
    echo "$*: expected exit code $expected_code, but got $code: $(cat err)"
    exit 1
  fi
}

expect_text() {
  grep -qF -- "$2" "$1" || { echo "expected '$2' in $1, but got: $(cat "$1")"; exit 1; }
}

# Makes a folder that has a file, a link to it and a pipe.
make_heap() {
  mkdir heap
  seq 1 50000 > heap/numbers
  ln -s numbers heap/link
  mkfifo heap/pipe
}

# Makes tree/sub/file and a copy of it, and sets $ways to the paths that lead to the file.
make_tree() {
  mkdir -p tree/sub
  seq 1 100 > tree/sub/file
  cp -p tree/sub/file copy
  ln -s tree/sub folder_link
  ln -s tree/sub/file file_link
  ln tree/sub/file hard_link
  ways='tree ./tree tree/ tree//sub tree/sub/.. tree/sub/file folder_link file_link hard_link'
}

# Files are digested 4,096 at a time, so these make two batches and one file more.
make_many() {
  mkdir many
  for n in $(seq 10001 18193); do printf '%s' "$n" > "many/$n"; done
}
