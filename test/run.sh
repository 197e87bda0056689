#!/bin/sh
# Tests the output and exit codes of the built program, $PROGRAM. It runs in an empty folder.
set -eu

# Runs a command, saves what it prints in the files out and err, and checks its exit code.
expect_exit() {
  expected_code=$1
  shift
  code=0
  "$@" > out 2> err || code=$?
  if [ "$code" != "$expected_code" ]; then
    echo "$*: expected exit code $expected_code, but got $code: $(cat err)"
    exit 1
  fi
}

expect_text() {
  grep -qF -- "$2" "$1" || { echo "expected '$2' in $1, but got: $(cat "$1")"; exit 1; }
}

# Links and pipes in a folder are passed over, but a pipe that's named is read.
mkdir heap
seq 1 50000 > heap/numbers
ln -s numbers heap/link
mkfifo heap/pipe
expect_exit 0 "$PROGRAM" digest heap
sed 's|heap/numbers$|heap/pipe|' out > expected
timeout 20 sh -c 'cat heap/numbers > heap/pipe' &
expect_exit 0 "$PROGRAM" digest heap/pipe
wait
diff expected out

# A pipe that has two names is read once, and whole.
cat heap/numbers | "$PROGRAM" digest - /dev/stdin > out 2> err
"$PROGRAM" digest - < heap/numbers | diff - out

# A link that's named is followed.
ln -s heap shortcut
expect_exit 0 "$PROGRAM" digest shortcut
expect_text out '  shortcut/numbers'

# However a file is reached twice, it has one line, under its first name. A copy has its own.
mkdir -p tree/sub
seq 1 100 > tree/sub/file
cp -p tree/sub/file copy
ln -s tree/sub folder_link
ln -s tree/sub/file file_link
ln tree/sub/file hard_link
ways='tree ./tree tree/ tree//sub tree/sub/.. tree/sub/file folder_link file_link hard_link'
for first in $ways; do
  "$PROGRAM" digest "$first" > expected
  "$PROGRAM" digest copy >> expected
  for second in $ways "$PWD/tree"; do
    expect_exit 0 "$PROGRAM" digest "$first" copy "$second"
    diff expected out
  done
done

# A file that's also standard input gets one line, under its name.
"$PROGRAM" digest copy > expected
expect_exit 0 "$PROGRAM" digest - copy < copy
diff expected out
expect_text err '"-": passed over, as it'\''s the same file as "copy"'

# That holds for each way to reach it, wherever - comes, and even if part of the input has been read.
for way in $ways /dev/stdin; do
  "$PROGRAM" digest copy "$way" < tree/sub/file > expected
  for paths in "- copy $way" "copy - $way" "copy $way -" "- copy $way hard_link"; do
    for skipped in 0 10; do
      { head -c $skipped > /dev/null; expect_exit 0 "$PROGRAM" digest $paths; } < tree/sub/file
      diff expected out
      expect_text err "\"-\": passed over, as it's the same file as \"$(sed -n '$s/.*  //p' out)\""
    done
  done
done

# Otherwise - keeps its line and its place, as it does for a pipe that holds the same bytes.
"$PROGRAM" digest copy | sed 's/copy$/-/' > expected
"$PROGRAM" digest copy >> expected
expect_exit 0 "$PROGRAM" digest - copy < tree/sub/file
diff expected out
cat copy | "$PROGRAM" digest - copy | diff expected -

# -o doesn't replace a file that's to be digested, however either of them is named.
for file in tree/sub/file folder_link/file file_link hard_link "$PWD/tree/sub/file"; do
  for path in $ways -; do
    expect_exit 3 "$PROGRAM" digest -o "$file" heap "$path" < tree/sub/file
    if [ -d "$path" ]; then why="it isn't a listing"; else why="it's one of the files to be digested"; fi
    expect_text err "\"$file\": $why"
    cmp copy "$file"
  done
done

# Nor any other draft, however oddly it's named.
for file in hard_link hard_link/ hard_link/. missing/../hard_link tree/../hard_link /dev/stdin; do
  expect_exit 3 "$PROGRAM" digest -o "$file" heap < hard_link
  cmp copy hard_link
done

# Nor a listing that's a PATH or standard input. But one that's just in the heap is renewed.
mkdir kept
cp copy kept/draft
"$PROGRAM" digest kept > expected
"$PROGRAM" digest copy | tee old_listing > kept/list
ln kept/list kept/twin
ln -s kept/list kept_link
for path in kept/list kept/twin kept_link /dev/stdin -; do
  expect_exit 3 "$PROGRAM" digest -o kept/list kept "$path" < kept/list
  expect_text err "it's one of the files to be digested"
  cmp old_listing kept/list
done
expect_exit 0 "$PROGRAM" digest -o kept_link kept
diff expected kept/list

# 64 GiB with no line ending are refused at once, even if they begin like a listing.
for start in '' '6:16:F:F:F:F  note\n' '6:16:F:F:F:F  note'; do
  printf "$start" > zeros
  truncate -s 64G zeros
  expect_exit 3 timeout 5 "$PROGRAM" digest -o zeros copy
  expect_text err "it isn't a listing"
  expect_exit 2 timeout 5 "$PROGRAM" group zeros
done
rm zeros

expect_exit 0 "$PROGRAM" digest -o /dev/null copy /dev/null - < /dev/null

# A name needn't be UTF-8.
mkdir odd
printf 'one' > "odd/$(printf 'a\377b')"
expect_exit 0 "$PROGRAM" digest odd
expect_text out '  odd/a\xffb'

expect_exit 1 "$PROGRAM" digest missing
expect_text err 'no such file or folder'

# Files are digested 4,096 at a time. Each one comes out in order, even after one that can't be read.
mkdir many
for n in $(seq 10001 18193); do printf '%s' "$n" > "many/$n"; done
expect_exit 1 "$PROGRAM" digest missing many
seq -f 'many/%g' 10001 18193 > expected
cut -d ' ' -f 3 out | diff expected -
tail -n 1 out > last
"$PROGRAM" digest many/18193 | diff last -

# A listing of several batches is saved as it's printed. A link to it stays, and so does its mode.
"$PROGRAM" digest many > expected
mkdir saved
"$PROGRAM" digest copy > saved/list
chmod 600 saved/list
ln -s saved/list list_link
expect_exit 0 "$PROGRAM" digest -o list_link many
diff expected saved/list
diff /dev/null out
test -L list_link
test "$(stat -c %a saved/list)" = 600

# A run is killed after two batches, once it has opened the pipe. It leaves no trace.
"$PROGRAM" digest --text -o saved/list many heap/pipe &
timeout 60 sh -c "exec 3> heap/pipe; kill -KILL $!"
expect_exit 137 wait $!
diff expected saved/list
test "$(ls -A saved)" = list

# Nor does a save whose write fails partway, here at a limit on a file's size.
expect_exit 3 sh -c 'trap "" XFSZ; ulimit -f 16; exec "$PROGRAM" digest --text -o saved/list many'
expect_text err "can't save \"saved/list\""
diff expected saved/list
test "$(ls -A saved)" = list

# A pipe or a device can't be replaced in one step.
for file in heap/pipe /dev/full; do
  expect_exit 3 timeout 60 "$PROGRAM" digest -o "$file" copy
  expect_text err "can't save \"$file\""
done

# Every command says so if its output is lost.
"$PROGRAM" digest heap odd > listing
for arguments in 'digest heap' 'digest --text heap' 'compare listing' 'group listing'; do
  expect_exit 3 sh -c "\"\$PROGRAM\" $arguments > /dev/full"
  expect_text err 'the output is incomplete'
done

expect_exit 0 "$PROGRAM" --help
expect_text out usage
